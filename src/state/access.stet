// Who is asking, and what they may see and do.
part of state

// The account role of a registrar, who appoints officials and registers plots.
pub const registrar_role = 1

// Every member may act as a grower. These come on top, and one person may have both.
pub data Duties { inspector: Bool = false, certifier: Bool = false }

pub fn State.appoint(edit self, tx: Tx, member_id: Str, duties: Duties) {
  check_registrar(tx)
  @duties.put(member_id, duties)
}

// Admits or bars a buyer.
pub fn State.set_admitted(edit self, edit tx: Tx, member_id: Str, admitted: Bool) {
  check_registrar(tx)
  tx.allow_when_full()  // This is how to stop a buyer who has filled the store.
  @admissions.put(member_id, admitted)
}

fn check_registrar(tx: Tx) {
  if tx.role < registrar_role { fail error.forbidden("only a registrar may do this") }
}

fn State.duties_of(self, member_id: Str) -> Duties { @duties.get(member_id) else Duties {} }

// Whether they may declare a purchase.
fn State.is_admitted(self, member_id: Str) -> Bool {
  claim result == match @admissions.row(member_id) {
    some(admitted) => admitted
    none => any id: Text {
      (@plots.row(id) is some(plot) and plot.owner == member_id)
        or (@lots.row(id) is some(lot) and lot.owner == member_id)
    }
  }

  if @admissions.get(member_id) is some(admitted) { return admitted }
  @plots.count_by(it => it.owner, member_id) > 0 or @lots.count_by(it => it.owner, member_id) > 0
}

// Only its owner makes a declaration about a record. To anyone else it isn't there.
fn check_owner(tx: Tx, owner: Str) {
  if tx.user_id != owner { fail error.not_found() }
}

// Every act of a certifier starts here.
fn State.batch_to_certify(self, tx: Tx, id: Str) -> Batch {
  if not @duties_of(tx.user_id).certifier { fail error.forbidden("only a certifier may do this") }
  batch = error.found(@batches.get(id))
  if batch.owner == tx.user_id
      or batch.origins.any(origin => @mother_plot(origin.plot).involves(tx.user_id)) {
    fail error.forbidden(
      "you own this batch, or own or have inspected one of its mother plots",
      code: "conflict_of_interest",
    )
  }

  batch
}

// Who is reading. Officials, including registrars, may read every grower's records.
pub check Viewer { id: Text, is_official: Bool }

pub fn State.viewer(self, caller: http.SignedIn<Text>) -> Viewer {
  claim result.id == caller.id
  claim result.is_official
    == (caller.role >= 1
      or (@duties.row(caller.id) is some(held) and (held.inspector or held.certifier)))

  duties = @duties_of(caller.id)
  is_official = caller.role >= registrar_role or duties.inspector or duties.certifier
  Viewer { id: caller.id, is_official }
}

// Another grower's record gets 404, as if it didn't exist. Each function that reads a record by its
// id claims that the two refusals are identical.
fn Viewer.check_may_see(self, owner: Str) {
  if not @is_official and @id != owner { fail error.not_found() }
}
