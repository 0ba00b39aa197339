// A run of labeled vines, all from one series, that a grower has sent to a customer.
import json { Json }
import ./series { Status }

pub type Customer = Text where not it.is_blank() and it.size <= 200, "must have 1 to 200 bytes"

// `series` is the number of that series' first label. `first` and `last` are both included.
pub data Delivery {
  owner: Text,
  batch: Text,
  series: Int,
  first: Int,
  last: Int,
  customer: Customer,
  at: Moment,
} where first <= last

pub fn Delivery.count(self) -> Int { @last - @first + 1 }

pub type DeliveryStatus = valid | suspended | withdrawn
pub DeliveryStatus is Json

pub fn status(labels: Status) -> DeliveryStatus {
  match labels {
    :valid => :valid
    :suspended => :suspended
    :withdrawn | :surrendered => :withdrawn
  }
}
