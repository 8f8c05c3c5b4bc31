// The stored data, and the rules that every change to it has to follow.
import server/saved_state { Tx }
import server/store
import ./policy { Policy }
import ./printing { Printer }

// An editor's role is 0.
pub const manager_role = 1

pub type State {
  pub policy: Policy = Policy {},
  pub printers: store.Table<Text, Printer> = store.Table(),
}

pub State is store.Tables

pub const database = saved_state.Database<State>.new()

pub State is saved_state.Stored {
  keeps_members = true

  fn rules(before: State, after: State, edit tx: Tx) {
    State { policy, printers } = after

    leaves_production_alone =
      policy == before.policy and printers.all_changes(before.printers, (_, _, _) => false)
    tx.guard_rule(
      "only a manager changes the policy and printers",
      tx.role >= manager_role or leaves_production_alone,
    )
  }
}
