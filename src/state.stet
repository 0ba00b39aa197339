// The register: all that the service stores. Its tables are private to this module, so a route can
// only reach them through functions that ask who is calling.
part state/access
part state/batches
part state/deliveries
part state/grading
part state/labels
part state/listing
part state/lots
part state/orders
part state/plots
part state/purchases
part state/rules
part state/stakes

import error
import json { Json }
import time
import unicode
import server/http
import server/saved_state { Tx }
import server/store
import ./model/batch { Batch, Ingredient }
import ./model/delivery { Customer, Delivery, DeliveryStatus }
import ./model/finding { Disease, Finding, Observation, Remark, Visit }
import ./model/grade { Grade, lower }
import ./model/lot {
  Correction, Count, Lot, Origin, Part, Parts, Tally, comes_from, max_count, merge,
}
import ./model/order { Appeal, Measure, Order, Retest, Ruling, Verdict, appeal_period }
import ./model/plot { Kind, Limits, Plot }
import ./model/purchase { Purchase }
import ./model/season { Season, season_at }
import ./model/series { Series, Status }

pub type State {
  duties: store.Table<Text, Duties> = store.Table(),    // by member id
  admissions: store.Table<Text, Bool> = store.Table(),  // what a registrar last said of a buyer
  plots: store.Table<Text, Plot, store.InMemory, PlotIndexes> = store.Table(),
  harvested: store.Table<Origin, Int> = store.Table(),  // the total of its harvests
  lots: store.Table<Text, Lot, store.InMemory, LotIndexes> = store.Table(),
  purchases: store.Table<Text, Purchase, store.InMemory, PurchaseIndexes> = store.Table(),
  batches: store.Table<Text, Batch, store.InMemory, BatchIndexes> = store.Table(),
  // by first label
  series: store.Table<Int, Series, store.InMemory, SeriesIndexes> = store.Table(),
  last_label: Int = 0,
  deliveries: store.Table<Text, Delivery, store.InMemory, DeliveryIndexes> = store.Table(),
}

pub State is store.Tables

pub const database = saved_state.Database<State>.new()
