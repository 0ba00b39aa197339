// The grades of vine material, from the lowest to the highest.
import json { Json }

// `unfit` material can't be labeled at all. The others are France's standard, certifié, base and
// initial.
pub table Grade | rank: Int {
  unfit         | 0
  standard      | 1
  certified     | 2
  base          | 3
  initial       | 4
}

pub Grade is Json

pub fn lower(a: Grade, b: Grade) -> Grade {
  claim result == a or result == b
  claim result.rank <= a.rank and result.rank <= b.rank

  if a.rank <= b.rank { a } else { b }
}
