// Figures and words that are read off a chart.
import ./chart { Chart, Span, scale }
import ./fruit { Fruit }
import ./values { Swap }

// `open` has the percentage of the chart's possibilities that would accept.
pub type Forecast = sure_yes | sure_no | open(percent: Int)

pub fn forecast(chart: Chart, swap: Swap) -> Forecast {
  claim (result == :sure_no) == every values in chart.possible { not values.accepts(swap) }
  claim if result == :sure_yes {
    every values in chart.possible { values.accepts(swap) }
  }

  total = chart.possible.size
  willing = chart.possible.count(values => values.accepts(swap))
  if willing == 0 { return :sure_no }
  if willing == total { return :sure_yes }

  // Rounding mustn't make a doubt look like a certainty.
  :open(((100 * willing + total / 2) / total).clamp(1, 99))
}

// The unbroken runs of values that aren't crossed off. Ties between fruits can leave gaps.
pub fn runs(chart: Chart, fruit: Fruit) -> List<Span> {
  row = chart.row(fruit)
  var found = List<Span>()
  for value in scale {
    if row[value - 1] == 0 { continue }
    if found.last()?.high == value - 1 {
      found[found.size - 1].high = value
    } else {
      found.push(Span { low: value, high: value })
    }
  }

  found
}

// Gives words such as "2, 4–7".
pub fn in_words(spans: [Span]) -> Text { spans.map(span => span.in_words()).join(", ") }
