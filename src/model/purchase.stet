// A buyer's declaration that they bought some of a seller's lot. No cuttings move until the seller
// confirms it.
import ./lot { Part }

// `confirmed` holds the id of the lot that the buyer got.
pub type Settlement = pending | confirmed(Text) | canceled

pub data Purchase {
  buyer: Text,
  seller: Text,
  part: Part,
  at: Moment,
  settlement: Settlement = :pending,
}

pub fn Purchase.has_party(self, member_id: Str) -> Bool {
  member_id == @buyer or member_id == @seller
}
