import test_tabs { BrowserTab, css, open_blank_tab, wait }
import ../helpers { delta_route, offer, offer_each, start_over }

with test_tabs

fn open_on_a_phone(market: Int, width: Int) -> BrowserTab {
  tab = open_blank_tab()
  tab.add_touch_screen()
  tab.resize(width, 800)
  tab.visit("/?market={market}")
  tab
}

// The answer has to have finished popping up.
fn labels_covered(tab: BrowserTab) -> Int {
  wait(400ms)
  answer = tab.bounding_box(css(".bubble"))
  tab.bounding_boxes(css(".tag")).count(label => label.overlaps(answer))
}

test "on a phone, the answers in the largest market leave every label clear" {
  set_time_limit(120s)
  tab = open_on_a_phone(12, each(320, 360, 390))
  offer_each(tab, delta_route[..1])
  expect tab.texts(css(".bubble")) == ["Yes, it's a deal."] and tab.count(css(".tag")) == 6
  expect labels_covered(tab) == 0
  tab.tap(css(".tag", showing: "Arun"))
  expect tab.is_visible("Make Arun an offer")

  for (trader, give, get) in delta_route[1..4] {
    offer(tab, trader, give, get)
    expect labels_covered(tab) == 0 and not tab.overflows_horizontally(css("html"))
  }
}

test "on a phone, a refusal leaves the label above it clear after a reload" {
  set_time_limit(120s)
  tab = open_on_a_phone(3, 390)
  offer(tab, "Dara", "1 pineapple", "8 limes")
  tab.reload()
  expect tab.texts(css(".bubble")) == ["Hmm. No."] and labels_covered(tab) == 0

  // A reload chooses Noor, so the tap would otherwise show nothing.
  tab.click("Trade with Dara")
  tab.tap(css(".tag", showing: "Noor"))
  expect tab.is_visible("Make Noor an offer")
}

// Between them these markets have each length of second row, and every trader. The longest answer,
// Bao's, is at the left edge in market 48. The boats are in one row from 704 pixels up.
test "at any width, any trader's answer is on the screen by their boat, and covers no label" {
  set_time_limit(300s)
  tab = open_on_a_phone(each(3, 7, 12, 48), 320)
  for boat in 2..=tab.count(css(".berth")) {
    berth = ".berth:nth-child({boat})"
    tab.click(css(berth))

    // No fruit is worth more than two pineapples.
    tab.click("Give 2 pineapples")
    tab.click(css(".get .shelf:last-child .piece:first-child"))
    tab.click("Make the offer")
    expect_clear_answer(tab, berth, ".bubble.yes")

    // So that piece won't buy them back along with the trader's other fruit.
    for shelf in 1..=tab.count(css(".get .shelf")) {
      tab.click(css(".get .shelf:nth-of-type({shelf}) .piece:last-child"))
    }

    tab.click(css(".give .shelf:last-child .piece"))
    tab.click("Make the offer")
    expect_clear_answer(tab, berth, ".bubble:not(.yes)")

    start_over(tab)
  }
}

fn expect_clear_answer(tab: BrowserTab, berth: Str, bubble: Str) {
  for width in [320, 390, 703, 704, 1280] {
    tab.resize(width, 800)
    expect labels_covered(tab) == 0
    answer = tab.bounding_box(css("{berth} {bubble}"))
    expect answer.x >= 0.0 and answer.x + answer.width <= F64(width)
    expect answer.overlaps(tab.bounding_box(css("{berth} > svg")))
  }
}
