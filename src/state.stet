// The register: all that the service stores. Its tables are private to this module, so a route can
// only reach them through functions that ask who is calling.
part state/access, state/rules

import error
import server/saved_state { Tx }
import server/store

pub type State {
  duties: store.Table<Text, Duties> = store.Table(),  // by member id
}

pub State is store.Tables

pub const database = saved_state.Database<State>.new()
