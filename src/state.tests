// These tests break each rule in `State.rules` on purpose. The routes never do, so nothing else
// would notice if a rule were weakened or removed.
import ./printing { Release }
import ./samples { march, printer, reservation }

const editor_role = 0

fn sample_state() -> State {
  var state = State {}
  state.printers.put("lakeside", printer())
  state.slots.put("empty", Slot { reservation: reservation(10) })
  state.slots.put("released", Slot { reservation: reservation(10), released: release() })
  state
}

fn release() -> Release { Release { on: march(1), fee: 0 } }

// Returns the name or the message of the rule that refuses this edit on March 1.
fn refusal(role: Int, make_edit: fn(edit State)) -> Text? {
  before = sample_state()
  var after = copy before, tx = saved_state.fake_tx("someone", march(1).start_of_day(), role)
  make_edit(edit after)
  saved_state.run_rules(before, after, edit tx)
  "{(try tx.broken_rule).text()}"
}

fn breaks(rule: Str, role: Int, make_edit: fn(edit State)) -> Bool {
  refusal(role, make_edit) is some(text) and text.contains(rule)
}

test "an editor can't change the policy, a printer or a slot" {
  expect refusal(manager_role, state => state.slots.remove("empty")) is none
  expect breaks("only a manager", editor_role, state => state.slots.remove("empty"))
  expect breaks("only a manager", editor_role, state => state.printers.put("new", printer()))
  expect breaks("only a manager", editor_role, state => state.policy.time_zone = "Asia/Tokyo")
}

test "a release is final" {
  expect breaks("is final", manager_role, state => state.slots.remove("released"))
  expect breaks("is final", manager_role, state => {
    _ = state.slots.update("released", slot => slot.released = none)
  })
}

fn add_slots(edit state: State, count: Int, day: Int) {
  for i in 0..count {
    state.slots.put("{i}", Slot { reservation: reservation(day) })
  }
}

test "only upcoming slots count toward the limit" {
  held = sample_state().count_upcoming_slots(march(1))
  expect refusal(manager_role, state => add_slots(edit state, 2_000 - held, 1)) is none
  expect breaks("too many", manager_role, state => add_slots(edit state, 2_001 - held, 1))
  expect refusal(manager_role, state => add_slots(edit state, 2_001, 0)) is none
}
