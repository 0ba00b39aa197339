// A run of labeled vines, all from one series, that a grower has sent to a customer.
import json { Json }
import ./grade { Grade }
import ./series { Series }

pub type Customer = Text where not it.is_blank() and it.size <= 200, "must have 1 to 200 bytes"

// `series` is the number of that series' first label. `first` and `last` are both included.
// Its labels are out until it's returned.
pub data Delivery {
  owner: Text,
  batch: Text,
  series: Int,
  first: Int,
  last: Int,
  customer: Customer,
  at: Moment,
  returned_at: Moment? = none,
} where first <= last

pub fn Delivery.count(self) -> Int { @last - @first + 1 }

pub type DeliveryStatus = valid | suspended | withdrawn | returned
pub DeliveryStatus is Json

pub fn Delivery.status(
  self,
  series: Series,
  batch_grade: Grade,
  awaits_retest: Bool,
) -> DeliveryStatus {
  spec is_out = @returned_at is none
  claim (result == :returned) != is_out
  claim (result == :withdrawn) == (is_out and series.grade.rank > batch_grade.rank)
  claim (result == :valid)
    == (is_out and series.grade.rank <= batch_grade.rank and not awaits_retest)

  if @returned_at is not none { return :returned }
  match series.status(batch_grade, awaits_retest, is_out: true) {
    :valid => :valid
    :suspended => :suspended
    :withdrawn => :withdrawn
    :surrendered => panic("a label that's out is never surrendered")
  }
}
