// Who is asking, and what they may see and do.
part of state

// The account role of a registrar, who appoints officials and registers plots.
pub const registrar_role = 1

// Every member may act as a grower. These come on top, and one person may have both.
pub data Duties { inspector: Bool = false, certifier: Bool = false }

pub fn State.appoint(edit self, tx: Tx, member_id: Str, duties: Duties) {
  check_registrar(tx)
  @duties.put(member_id, duties)
}

fn check_registrar(tx: Tx) {
  if tx.role < registrar_role { fail error.forbidden("only a registrar may do this") }
}
