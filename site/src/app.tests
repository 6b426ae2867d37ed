import test_tabs { open_tab }
import ./helpers { cargo, pieces_drawn }

with test_tabs

test "the player arrives with ten pineapples, and each boat shows its own fruit" {
  tab = open_tab("/")
  expect cargo(tab, 0) == "10 pineapples"
  expect cargo(tab, 1) == "2 coconuts and 13 limes"
  expect cargo(tab, 2) == "11 coconuts and 2 limes"
  expect pieces_drawn(tab, 0, "pineapple") == 10
  expect pieces_drawn(tab, 1, "coconut") == 2 and pieces_drawn(tab, 1, "lime") == 13
}
