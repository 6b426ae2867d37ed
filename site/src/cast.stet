// The traders' names and looks, none of which says anything about their values.

pub table Person | title: Str | shirt: Literal | skin: Literal | yes: Str             | no: Str {
  mali           | "Mali"     | "#d9486b"      | "#e3a877"     | "Yes, lovely!"       | "No, dear."
  arun           | "Arun"     | "#3568c0"      | "#b97a4d"     | "Yes. Done!"         | "No chance."
  linh           | "Linh"     | "#e0741c"      | "#efc091"     | "Yes, why not?"      | "No, nice try."
  wayan          | "Wayan"    | "#7d52b8"      | "#a8693f"     | "Yes, my friend!"    | "No, my friend."
  noor           | "Noor"     | "#1f8a5b"      | "#cf9263"     | "Yes, it's a deal."  | "No, sorry!"
  bao            | "Bao"      | "#b8352b"      | "#e8b684"     | "Yes, hand it over." | "Ha! No."
  dara           | "Dara"     | "#2b4a6b"      | "#c48655"     | "Yes, all right."    | "Hmm. No."
}

// Returns who is in this boat of this market.
pub fn person(market_number: Int, boat: Int) -> Person {
  Person.all[(2 * (market_number - 1) + boat) % Person.all.size]
}
