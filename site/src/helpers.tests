// Steps that the page tests share. Their answers were worked out by hand from market 1:
//
//   Mali has 2 coconuts and 13 limes, and values them at 12 and 5.
//   Arun has 11 coconuts and 2 limes, and values them at 3 and 4.
//   The list is 4 pineapples, 3 coconuts and 10 limes.
import test_tabs { BrowserTab, css }

// Reads the tag under a boat. The player's is 0.
pub fn cargo(tab: BrowserTab, boat: Int) -> Text {
  tab.name_of(css(".berth:nth-child({boat + 1}) .basket-line"))
}

pub fn clock(tab: BrowserTab) -> Text { tab.texts(css(".clock h3")).join("") }

// Unlike `visit`, this doesn't load the page again, so the tab keeps what it couldn't save.
pub fn go_by_the_map(tab: BrowserTab, market: Int) {
  tab.click(css("header button", showing: "Market"))
  tab.click(css("nav a[href$='={market}']"))
}

// The map has to be open.
pub fn stars_on_the_map(tab: BrowserTab) -> List<Int> {
  List.filled_by(12, i => tab.count(css("nav a[href$='={i + 1}'] .lit")))
}

pub fn pieces_drawn(tab: BrowserTab, boat: Int, fruit: Str) -> Int {
  tab.count(css(".berth:nth-child({boat + 1}) .heap use[href='#shape-{fruit}']"))
}

pub fn fill_baskets(tab: BrowserTab, trader: Str, give: Str, get: Str) {
  tab.click("Trade with {trader}")
  if tab.is_enabled("Empty the baskets") { tab.click("Empty the baskets") }
  tab.click("Give {give}")
  tab.click("Get {get}")
}

pub fn offer(tab: BrowserTab, trader: Str, give: Str, get: Str) {
  fill_baskets(tab, trader, give, get)
  tab.click("Make the offer")
}

pub fn win(tab: BrowserTab) {
  offer(tab, "Arun", "4 pineapples", "8 coconuts")
  offer(tab, "Mali", "5 coconuts", "10 limes")
}

// Market 12's route, as each trader, what they're given and what they give back.
pub const delta_route: List<(Text, Text, Text)> = [
  ("Noor", "3 pineapples", "8 mangoes"),
  ("Arun", "6 mangoes", "9 coconuts"),
  ("Bao", "6 coconuts", "11 mangosteens"),
  ("Wayan", "3 mangosteens", "9 limes"),
  ("Linh", "5 limes", "10 pineapples"),
]

pub fn offer_each(tab: BrowserTab, offers: [(Text, Text, Text)]) {
  for (trader, give, get) in offers { offer(tab, trader, give, get) }
}

pub fn give_up(tab: BrowserTab) {
  tab.click("Give up")
  tab.click("Show the answer")
}

pub fn start_over(tab: BrowserTab) {
  tab.click("Start over")
  tab.click("Come back tomorrow")
}

pub fn play_afresh(tab: BrowserTab) {
  tab.click("Play it afresh")
  tab.click("Wipe them")
}

// These are games as the first release saved them, so don't edit them to suit the code. Each market
// on the map is won by its route: 1 after eleven refusals, 2 after giving up, and 12 after a dead
// end.
pub const saved_games: [u8] = embed "saved_games.json"

pub fn verdicts(tab: BrowserTab) -> List<Text> { tab.texts(css(".planned .verdict")) }

pub fn plan_summary(tab: BrowserTab) -> Text { tab.texts(css(".plan .total")).join("") }

pub fn says_yes(percent: Int) -> Text { "{percent}% of the chart says yes." }

// Gives words such as "1. Arun: 4 pineapples for 8 coconuts" for each step of the plan.
pub fn steps(tab: BrowserTab) -> List<Text> {
  titles = tab.texts(css(".planned .deal b"))
  List.filled_by(titles.size, i => {
    line = ".steps > :nth-child({i + 1}) .deal .basket-line"
    "{titles[i]}: {tab.name_of(css("{line}:first-child"))} for {tab.name_of(css("{line}:last-child"))}"
  })
}

// What the player's boat would hold after a step. The first is 1.
pub fn leaves(tab: BrowserTab, step: Int) -> Text {
  tab.name_of(css(".steps > :nth-child({step}) .leaves .basket-line"))
}

pub const the_loop: List<Text> = [
  "1. Arun: 4 pineapples for 8 coconuts",
  "2. Mali: 5 coconuts for 10 limes",
]

pub fn plan_step(tab: BrowserTab, trader: Str, give: Str, get: Str) {
  tab.click("Plan")
  fill_baskets(tab, trader, give, get)
  tab.click("Add to the plan")
}

pub fn plan_the_loop(tab: BrowserTab) {
  plan_step(tab, "Arun", "4 pineapples", "8 coconuts")
  plan_step(tab, "Mali", "5 coconuts", "10 limes")
}

pub fn offer_outside(tab: BrowserTab, trader: Str, give: Str, get: Str) {
  tab.click("Real offer")
  offer(tab, trader, give, get)
}

// Moves a step by the keys. The first is 1.
pub fn move_step(tab: BrowserTab, from: Int, to: Int) {
  tab.press_in("Move step {from}", "space")
  for _ in 0..(to - from).abs() {
    tab.press(if to < from { "left" } else { "right" })
  }

  tab.press("space")
}

// What the page says when storage is damaged.
pub const damaged_games =
  "Your saved games couldn't be read, so your stars and charts may be missing."

pub const damaged_game = "This market's saved game couldn't be read, so it starts afresh."
pub const damaged_plan = "This market's saved plan couldn't be read, so it's been dropped."

// What it says when storage is full.
pub const unsaved_moves =
  "Some moves are unsaved, and will be lost when the page closes. Your next move tries again."

pub const unsaved_plan =
  "This plan couldn't be saved, so its changes will be lost when the page closes."

pub fn moves_dropped(place: Str) -> Text {
  "Your unsaved moves in {place} were dropped, as another tab has saved its own."
}

pub fn plan_dropped(place: Str) -> Text {
  "Your unsaved plan in {place} was dropped, as another tab has saved its own."
}
