// What a trader's answers reveal. Nothing here is ever given the trader's real values.
import ./boats { Offer }
import ./fruit { Basket, Fruit }
import ./values { Swap, Value, Values, top_value }

pub data Answer { swap: Swap, is_yes: Bool }

// A chart keeps whole sets of values, and not a range for each fruit, since an answer such as "a
// mango is worth more than two limes" ties fruits together.
pub type Chart { pub readonly possible: List<Values> }

pub data Span { low: Int, high: Int }

pub const scale: List<Value> = [1, 2, 3, 4, 5, 6, 7, 8, 9, 10, 11, 12]

// Whether a trader with these values would have given all of these answers.
pub fn fits(values: Values, answers: [Answer]) -> Bool {
  answers.all(answer => values.accepts(answer.swap) == answer.is_yes)
}

// Reads a number's four digits in base twelve as a set of values.
fn values_numbered(number: Size) -> Values {
  Values {
    mango: number % 12 + 1,
    coconut: number / 12 % 12 + 1,
    lime: number / 144 % 12 + 1,
    mangosteen: number / 1728 % 12 + 1,
  }
}

spec fn number_of(values: Values) -> Int {
  values.mango
    - 1
    + 12 * (values.coconut - 1)
    + 144 * (values.lime - 1)
    + 1728 * (values.mangosteen - 1)
}

// A set of values that was there twice would count double in the bars and percentages.
pub spec fn has_no_repeats(possible: [Values]) -> Bool {
  every later in 0..possible.size {
    every earlier in 0..later { possible[earlier] != possible[later] }
  }
}

fn all_values() -> List<Values> {
  claim every values: Values { result.has(values) }
  claim has_no_repeats(result)

  all = List.filled_by(12 * 1728, number => values_numbered(number))
  prove every values: Values { all[number_of(values)] == values }
  all
}

pub fn Chart.new(answers: [Answer]) -> Chart {
  claim every values: Values { result.possible.has(values) == fits(values, answers) }
  claim has_no_repeats(result.possible)

  Chart { possible: all_values().filter(values => fits(values, answers)) }
}

// Returns the chart as it would be after one more answer.
pub fn Chart.after(self, answer: Answer) -> Chart {
  claim every values: Values {
    result.possible.has(values)
      == (@possible.has(values) and values.accepts(answer.swap) == answer.is_yes)
  }

  claim if has_no_repeats(@possible) { has_no_repeats(result.possible) }

  Chart { possible: @possible.filter(values => values.accepts(answer.swap) == answer.is_yes) }
}

// The combinations that accept each of these offers that's to this trader.
pub spec fn Chart.accepting(self, trader: Int, offers: [Offer]) -> [Values] {
  @possible.filter(values => every offer in offers {
    offer.to != trader or values.accepts(offer.swap)
  })
}

// Returns a trader's chart as it would be if they had accepted their steps of a plan.
pub fn Chart.supposing(self, trader: Int, steps: [Offer]) -> Chart {
  claim result.possible == @accepting(trader, steps)

  Chart {
    possible: @possible.filter(
      values => steps.all(step => step.to != trader or values.accepts(step.swap))
    ),
  }
}

// Counts the possibilities that give this fruit each value, from 1 up. A count of 0 is crossed off.
pub fn Chart.row(self, fruit: Fruit) -> [Int; top_value] {
  claim every value: Value {
    result[value - 1] == @possible.count(values => values.of(fruit) == value)
  }

  var counts = [0; top_value]
  for values in @possible { counts[values.of(fruit) - 1] += 1 }
  counts
}

// Returns the least and the most that a basket could be worth to the trader.
pub fn Chart.worth(self, basket: Basket) -> Span? {
  claim every values in @possible {
    result is some(span) and span.low <= values.worth(basket) <= span.high
  }

  // It's no wider than it need be.
  claim if result is some(span) {
    (any values in @possible { values.worth(basket) == span.low })
      and (any values in @possible { values.worth(basket) == span.high })
  }

  worths = @possible.map(values => values.worth(basket))
  Span { low: try worths.min(), high: try worths.max() }
}

pub fn Span.in_words(self) -> Text {
  if @low == @high { "{@low}" } else { "{@low}–{@high}" }
}

// A value is crossed off if the answers contradict it, whatever the other fruits are worth, and
// never otherwise.
pub proof fn crosses_off_just_the_contradicted(answers: [Answer], fruit: Fruit, value: Value) {
  claim (Chart(answers).row(fruit)[value - 1] > 0)
    == any values: Values { values.of(fruit) == value and fits(values, answers) }
}
