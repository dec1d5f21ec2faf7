// README.md's example.
import test_tabs { open_tab }
import ./support/clicking { open_file }
import ./support/reading { badges, ticked, upgraded }

with test_tabs

test "the file in README.md opens, with its machine waiting and its service unticked" {
  tab = open_tab("/")
  open_file(tab, `
    {
      "services": {
        "api": { "needs": { "memory": 4, "processors": 0.5 }, "copies": 2, "minimum": 1, "apart_from": ["api"] }
      },
      "machines": [
        { "name": "alder", "capacity": { "memory": 32, "processors": 8 }, "replicas": [{ "service": "api", "number": 1 }] }
      ]
    }
    `)
  expect badges(tab) == ["No plan found"] and upgraded(tab).is_empty() and ticked(tab).is_empty()
}
