// A batch is the vines that were grafted from one lot of scions and one lot of rootstocks.
import json { Json }
import ./lot { Count, Origins, Tally }
import ./order { Order }
import ./plot { Variety }

pub data Ingredient is Json { lot: Text, variety: Variety }

// `origins` has those of both ingredients. `survivors` is none until the grower has counted them.
// `labeled` counts every label that hasn't been handed back, even one that's no longer valid.
// `delivered` counts those that are out.
pub data Batch {
  owner: Text,
  scion: Ingredient,
  rootstock: Ingredient,
  origins: Origins,
  at: Moment,
  grafts: Count,
  survivors: Tally? = none,
  labeled: Tally = 0,
  orders: List<Order> = [],
  delivered: Tally = 0,
} where labeled <= (survivors else 0) <= grafts
