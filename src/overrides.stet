// The routes by which the manager overrules what a proposal would do with a title.
import error
import json { Json }
import server/http { Request, Response }
import server/verbs { Verbs }
import ./accounts { Manager }
import ./bookings { check_fit, find_slot_of, find_unsent }
import ./printing { Charge, Title }
import ./state { database }

pub fn add_routes(edit router: http.Router<Text>) {
  router.write("PUT /titles/:id/pin", pin_title)
  router.write("DELETE /titles/:id/pin", unpin_title)
  router.write("PUT /titles/:id/late-day-cost", set_late_day_cost)
  router.write("DELETE /titles/:id/late-day-cost", clear_late_day_cost)
}

fn pin_title(caller: Manager, request: Request, id: Str) -> Response {
  database.write(request, caller, (state, tx) => {
    title = find_unsent(state, id)
    check_fit(state, title.book, find_slot_of(state, title), state.policy.date_at(tx.now))
    state.titles.put(id, Title { ..title, pinned: true })
    http.empty(204)
  })
}

fn unpin_title(caller: Manager, request: Request, id: Str) -> Response {
  database.write(request, caller, (state, _) => {
    state.titles.put(id, Title { ..error.found(state.titles.get(id)), pinned: false })
    http.empty(204)
  })
}

data LateDayCost is Json { cost: Charge }

fn set_late_day_cost(caller: Manager, request: Request, id: Str, own: LateDayCost) -> Response {
  database.write(request, caller, (state, _) => {
    state.titles.put(id, Title { ..find_unsent(state, id), late_day_cost: own.cost })
    http.empty(204)
  })
}

fn clear_late_day_cost(caller: Manager, request: Request, id: Str) -> Response {
  database.write(request, caller, (state, _) => {
    state.titles.put(id, Title { ..find_unsent(state, id), late_day_cost: none })
    http.empty(204)
  })
}
