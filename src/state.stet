// The stored data, and the rules that every change to it has to pass.
import server/saved_state { Tx }
import server/store
import ./contract { Contract }

pub type State { pub contract: Contract? = none }
pub State is store.Tables

pub const database = saved_state.Database<State>.new()

pub State is saved_state.Stored {
  fn rules(_before: State, after: State, edit tx: Tx) {
    tx.guard_rule("the contract is sound", after.contract?.fault() is none)
  }
}
