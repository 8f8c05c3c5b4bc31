// The stored data, and the rules that every change to it has to follow.
import time { Date }
import server/saved_state { Tx }
import server/store
import ./policy { Policy }
import ./printing { Printer, Slot, Title }

// An editor's role is 0.
pub const manager_role = 1

// This keeps a proposal within a few seconds. Slots that are past or released don't count.
pub const max_upcoming_slots = 2_000

// `starts_on` leaves out the slots that have been released.
pub data SlotIndexes { starts_on: store.Index<Date> }

pub SlotIndexes is store.Indexes<Text, Slot> {
  fn add_keys(edit self, _id: Text, slot: Slot) {
    if slot.released is none { @starts_on.add(slot.reservation.starts_on) }
  }
}

pub type State {
  pub policy: Policy = Policy {},
  pub printers: store.Table<Text, Printer> = store.Table(),
  pub slots: store.Table<Text, Slot, store.InMemory, SlotIndexes> = store.Table(),
  pub titles: store.Table<Text, Title> = store.Table(),
}

pub State is store.Tables

pub const database = saved_state.Database<State>.new()

fn State.count_upcoming_slots(self, today: Date) -> Int {
  @slots.all_by(it => it.starts_on).from(today).count()
}

pub State is saved_state.Stored {
  keeps_members = true

  fn rules(before: State, after: State, edit tx: Tx) {
    State { policy, printers, slots, titles: _ } = after
    today = policy.date_at(tx.now)

    leaves_production_alone = policy == before.policy
      and printers.all_changes(before.printers, (_, _, _) => false)
      and slots.all_changes(before.slots, (_, _, _) => false)
    tx.guard_rule(
      "only a manager changes the policy, printers and slots",
      tx.role >= manager_role or leaves_production_alone,
    )

    tx.guard_rule(
      "a release is final",
      slots.all_old_rows(before.slots, slot => slot.released is none),
    )

    upcoming = after.count_upcoming_slots(today)
    tx.guard_rule(
      "there's a limit on upcoming slots",
      upcoming <= max_upcoming_slots or upcoming <= before.count_upcoming_slots(today),
      message: "There are too many upcoming slots.",
    )
  }
}
