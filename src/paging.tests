import server/scenarios
import ./office { open_office }
import ./scenes { with_server }

with scenarios

test "titles and slots are listed in the order that they were added, up to 500 at a time" {
  with_server(() => {
    office = open_office()
    titles = ["Civics", "Algebra", "Biology"].map(name => office.add_title(name))
    slots = [50, 30, 40].map(starts => office.reserve(starts, 8_000))
    for (path, ids) in [("/titles", titles), ("/slots", slots)] {
      first = office.manager.get("{path}?limit=2")
      expect first.int_at("items.size") == 2
      expect first.text_at("items.0.id") == ids[0] and first.text_at("items.1.id") == ids[1]

      second = office.manager.get("{path}?limit=2&from={first.text_at("next")}")
      expect second.int_at("items.size") == 1 and second.text_at("items.0.id") == ids[2]
      expect second.json_at("next") == "null"

      for (limit, status) in [(500, 200), (0, 400), (501, 400)] {
        expect office.manager.get("{path}?limit={limit}").status() == status
      }
    }
  })
}
