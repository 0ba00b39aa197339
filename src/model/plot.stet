// A mother plot, which cuttings are taken from.
import json { Json }
import ./grade { Grade }

// A scion is the fruiting cutting.
pub type Kind = scion | rootstock
pub Kind is Json

// A reference has only one spelling, so that a plot can't be registered twice for twice the yield.
pub type Reference = Text
  where 1 <= it.size <= 40 and it.bytes.all(byte => byte is 'A'..='Z' | '0'..='9'),
    "must be 1 to 40 capital letters and digits"

pub type Variety = Text where not it.is_blank() and it.size <= 200, "must have 1 to 200 bytes"
pub type MotherVines = Int where 0 <= it <= 1_000_000

pub data Plot {
  owner: Text,
  reference: Reference,
  kind: Kind,
  variety: Variety,
  registered_grade: Grade,
  vines: MotherVines,
}
