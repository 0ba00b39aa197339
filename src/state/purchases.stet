// Cuttings that pass from one grower to another.
part of state

data PurchaseIndexes { buyer: store.Index<Text>, party: store.Index<Text> }

PurchaseIndexes is store.Indexes<Text, Purchase> {
  fn add_keys(edit self, _id: Text, purchase: Purchase) {
    @buyer.add(purchase.buyer)
    @party.add(purchase.buyer)
    @party.add(purchase.seller)
  }
}

// The buyer has the lot's id from the seller. This doesn't look at how many cuttings are left, or
// a buyer could find out the seller's stock by trying. Returns the purchase's id.
pub fn State.declare_purchase(edit self, edit tx: Tx, take part: Part) -> Text {
  if not @is_admitted(tx.user_id) {
    fail error.forbidden("a registrar has to admit you as a buyer", code: "not_admitted")
  }

  seller = error.found(@lots.get(part.lot)).owner
  if seller == tx.user_id {
    fail error.conflict("that lot is already yours", code: "own_lot")
  }

  id = tx.new_id()
  @purchases.insert(id, Purchase { buyer: tx.user_id, seller, part, at: tx.now })
  id
}

pub fn State.confirm_purchase(edit self, edit tx: Tx, id: Str) {
  purchase = @pending_purchase(tx, id)
  if tx.user_id != purchase.seller { fail error.forbidden("only the seller confirms a purchase") }

  sold = @draw(tx, purchase.part)
  lot_id = tx.new_id()
  @lots.insert(lot_id, Lot {
    ..sold,
    owner: purchase.buyer,
    source: :purchase(purchase.part),
    at: tx.now,
    count: purchase.part.count,
    used: 0,
    correction: none,
  })

  @purchases.put(id, Purchase { ..purchase, settlement: :confirmed(lot_id) })
}

pub fn State.cancel_purchase(edit self, tx: Tx, id: Str) {
  @purchases.put(id, Purchase { ..@pending_purchase(tx, id), settlement: :canceled })
}

fn State.pending_purchase(self, tx: Tx, id: Str) -> Purchase {
  purchase = error.found(@purchases.get(id))
  if not purchase.has_party(tx.user_id) { fail error.not_found() }
  if purchase.settlement is not :pending {
    fail error.conflict("the purchase is already settled", code: "settled")
  }

  purchase
}

pub fn State.purchase(self, viewer: Viewer, id: Str) -> Purchase {
  claim if @purchases.row(id) is some(stored)
      and (viewer.is_official or viewer.id == stored.buyer or viewer.id == stored.seller) {
    succeeds
  } else {
    fails error.Error(refusal) and identical(refusal, error.not_found())
  }

  claim if succeeds { @purchases.row(id) == result }

  purchase = error.found(@purchases.get(id))
  if viewer.id != purchase.buyer { viewer.check_may_see(purchase.seller) }
  purchase
}

pub fn State.list_purchases<T: Owned>(
  self,
  viewer: Viewer,
  listing: Listing,
  show: fn(Text, Purchase) -> T?,
) -> store.Page<T> {
  claim if succeeds and not viewer.is_official {
    every item in result.items {
      any id: Text {
        @purchases.row(id) is some(purchase)
          and (purchase.buyer == viewer.id or purchase.seller == viewer.id)
          and identical(show(id, purchase), some(item))
      }
    }
  }

  viewer.scope(listing).page(@purchases, it => it.party, _ => true, show)
}
