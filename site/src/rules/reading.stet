// Figures and words that are read off a chart.
import ./chart { Chart, Span, scale }
import ./fruit { Fruit }
import ./values { Swap, Value, top_value }

// `open` has the percentage of the chart's possibilities that would accept.
pub type Forecast = sure_yes | sure_no | open(percent: Int)

pub fn forecast(chart: Chart, swap: Swap) -> Forecast {
  claim (result == :sure_no) == every values in chart.possible { not values.accepts(swap) }
  claim (result == :sure_yes)
    == (chart.possible.size > 0 and every values in chart.possible { values.accepts(swap) })

  // A percentage is less than one away from the truth, and never passes for a certainty.
  spec yeses = chart.possible.count(values => values.accepts(swap))
  claim if result is :open(percent) {
    1 <= percent <= 99
      and (percent - 1) * chart.possible.size < 100 * yeses < (percent + 1) * chart.possible.size
  }

  total = chart.possible.size
  willing = chart.possible.count(values => values.accepts(swap))
  if willing == 0 { return :sure_no }
  if willing == total { return :sure_yes }

  // Rounding mustn't make a doubt look like a certainty.
  :open(((100 * willing + total / 2) / total).clamp(1, 99))
}

// Which way the scales go. The player's basket is on the left, and the last two cases waver.
pub type Lean = level | left | right | left_or_level | unsure

pub fn lean(chart: Chart, swap: Swap) -> Lean {
  spec can_be_more = any values in chart.possible {
    values.worth(swap.give) > values.worth(swap.get)
  }

  spec can_be_even = any values in chart.possible {
    values.worth(swap.give) == values.worth(swap.get)
  }

  spec can_be_less = any values in chart.possible {
    values.worth(swap.give) < values.worth(swap.get)
  }

  claim (result == :left) == (can_be_more and not can_be_even and not can_be_less)
  claim (result == :level) == (can_be_even and not can_be_more and not can_be_less)
  claim (result == :right) == (not can_be_more and not can_be_even)
  claim (result == :left_or_level) == (can_be_more and can_be_even and not can_be_less)

  turned = Swap { give: swap.get, get: swap.give }
  match (forecast(chart, swap), forecast(chart, turned)) {
    (:sure_yes, :sure_yes) => :level
    (:sure_yes, :sure_no) => :left
    (:sure_yes, :open(_)) => :left_or_level
    (:sure_no, _) => :right
    (:open(_), _) => :unsure
  }
}

// The unbroken runs of values that aren't crossed off. Ties between fruits can leave gaps.
pub fn runs(chart: Chart, fruit: Fruit) -> List<Span> {
  claim every value: Value {
    (any run in result { run.low <= value <= run.high }) == (chart.row(fruit)[value - 1] > 0)
  }

  claim every run in result { 1 <= run.low <= run.high <= top_value }

  row = chart.row(fruit)
  var found = List<Span>()
  for done, value in scale {
    invariant every run in found { 1 <= run.low <= run.high <= done }

    // So far, the runs have just the values that aren't crossed off.
    invariant every earlier in 1..=done {
      (any run in found { run.low <= earlier <= run.high }) == (row[earlier - 1] > 0)
    }

    if row[value - 1] == 0 { continue }
    if found.last()?.high == value - 1 {
      found[found.size - 1].high = value
    } else {
      found.push(Span { low: value, high: value })
    }
  }

  found
}

// Gives words such as "2, 4–7".
pub fn in_words(spans: [Span]) -> Text { spans.map(span => span.in_words()).join(", ") }
