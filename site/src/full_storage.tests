// What becomes of moves and plans that storage has refused, with one tab or two.
import test_tabs { css, open_tab, role }
import ./helpers { cargo, clock, go_by_the_map, offer }

with test_tabs

test "once there's room, a move saves the earlier ones, and keeps what another tab has saved" {
  set_time_limit(120s)
  (a, b) = (open_tab("/?market=1"), open_tab("/?market=2"))
  a.set_storage_full(true)
  offer(a, "Arun", "4 pineapples", "8 coconuts")
  a.set_storage_full(false)
  offer(b, "Wayan", "2 pineapples", "3 limes")
  offer(a, "Mali", "5 coconuts", "10 limes")
  warnings = a.texts(role(:alert))
  go_by_the_map(a, 3)
  offer(a, "Dara", "5 pineapples", "10 limes")

  for tab in [a, b] { tab.reload() }
  expect cargo(a, 0) == "5 pineapples and 10 limes" and cargo(b, 0) == "8 pineapples and 3 limes"
  go_by_the_map(a, 1)
  expect clock(a) == "Day 1 · 2 offers" and a.name_of(css(".prize .stars")) == "3 of 3 stars"
  expect warnings == []
}
