// The traders' names and looks, none of which says anything about their values.

pub table Person | title: Str | shirt: Literal | skin: Literal | yes: Str             | no: Str {
  mali           | "Mali"     | "#d9486b"      | "#e3a877"     | "Yes, lovely!"       | "No, dear."
  arun           | "Arun"     | "#3568c0"      | "#b97a4d"     | "Yes. Done!"         | "No chance."
  linh           | "Linh"     | "#e0741c"      | "#efc091"     | "Yes, why not?"      | "No, nice try."
  wayan          | "Wayan"    | "#7d52b8"      | "#a8693f"     | "Yes, my friend!"    | "No, my friend."
  noor           | "Noor"     | "#1f8a5b"      | "#cf9263"     | "Yes, it's a deal."  | "No, sorry!"
  bao            | "Bao"      | "#b8352b"      | "#e8b684"     | "Yes, hand it over." | "Ha! No."
  dara           | "Dara"     | "#2b4a6b"      | "#c48655"     | "Yes, all right."    | "Hmm. No."
}

// Returns who is in this boat of this market.
pub fn person(market_number: Int, boat: Int) -> Person {
  Person.all[(2 * (market_number - 1) + boat) % Person.all.size]
}

// The first markets are on the map, and the rest only have numbers.
pub const places: List<Text> = [
  "Heron Creek", "Lotus Landing", "Kingfisher Canal", "Bamboo Bridge", "Stilt Village",
  "Otter Bend", "Temple Steps", "Monsoon Wharf", "Lantern Quay", "Old Capital", "Five Waters",
  "The Delta",
]

pub fn place(market_number: Int) -> Text { places.get(market_number - 1) else "Open water" }
