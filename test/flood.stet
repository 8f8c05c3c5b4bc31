// Checks that one editor's requests can't hold up the manager's proposal, at the largest size.
import exec
import settings
import tasks
import web
import ./full_size { Row, account_body, fill, log_in, start }

// Returns none if the request fails.
fn time_proposal(api: web.Client) -> Duration? {
  started = Clock.monotonic()
  _ = api.get("/proposal") catch _ { return none }
  Clock.monotonic() - started
}

fn flood(api: web.Client) {
  _ = tasks.map_index(200, i => {
    _ = api.get(if i % 2 == 0 { "/proposal" } else { "/unused-slots" }) catch _ { return }
  })
}

// Sharing a single core with one other solver would double the time. The rest is for noise.
fn expect_a_fair_share(manager: web.Client, editor: web.Client) {
  alone = time_proposal(manager) else panic("there's no proposal")
  (crowded, _) = tasks.race(
    () => {
      _ = tasks.sleep(1s)
      time_proposal(manager)
    },
    () => flood(editor),
  )
  took = crowded else panic("an editor's flood left the manager without a proposal")
  Console.print("/proposal took {took} during an editor's flood, and {alone} alone")
  if took > alone * 5 { panic("an editor's flood held up the manager") }
}

fn main() {
  url = settings.url("URL") else panic("URL isn't set")
  server = start()
  api = log_in(url, "morgan")
  _ = fill(api)

  _ = api.post_json<Row>("/editors", account_body("eve"))
  expect_a_fair_share(api, log_in(url, "eve"))

  if exec.stop(server, :term, 10s) is not :exited(0) { panic("the server didn't stop cleanly") }
}
