// All that the player can see of a visit. The views draw from this, so they have no secret to let
// slip.
import ./boats { Cargo, Offer }
import ./chart { Answer, Chart, has_no_repeats }
import ./fruit { Basket, Fruit }
import ./values { Values }

pub type Stage = haggling | filled | stranded | gave_up

pub data Entry { offer: Offer, is_yes: Bool, day: Int }

// Why an offer can't be put to a trader at all.
pub type Obstacle = day_is_over | nothing_given | nothing_asked | no_such_fruit | already_refused

pub data Sight {
  list: Basket,
  opening: Cargo,
  cargo: Cargo,
  log: List<Entry>,
  day: Int,
  stage: Stage,
} where (stage == :filled) == cargo.hold.covers(list)

// The kinds of fruit that anyone here has.
pub fn Sight.fruits(self) -> List<Fruit> { @opening.all_fruit().kinds() }

// The fruits whose values have to be found out, which is all but the yardstick.
pub fn Sight.unknown_fruits(self) -> List<Fruit> { @fruits().filter(fruit => fruit != :pineapple) }

pub fn Sight.obstacle(self, offer: Offer) -> Obstacle? {
  if @stage != :haggling { return :day_is_over }
  if offer.swap.give.is_empty() { return :nothing_given }
  if offer.swap.get.is_empty() { return :nothing_asked }
  stock = @cargo.stocks.get(offer.to) else return :no_such_fruit
  if not (@cargo.hold.covers(offer.swap.give) and stock.covers(offer.swap.get)) {
    return :no_such_fruit
  }

  if @log.any(entry => entry.offer == offer and not entry.is_yes) { return :already_refused }
  none
}

pub fn Sight.can_begin_next_day(self) -> Bool {
  match @stage {
    :haggling => @cargo != @opening
    :filled => false
    :stranded | :gave_up => true
  }
}

pub fn Sight.offers_today(self) -> List<Entry> { @log.filter(entry => entry.day == @day) }

pub fn Sight.answers_from(self, trader: Int) -> List<Answer> {
  claim result.size == @log.count(entry => entry.offer.to == trader)
  claim every answer: Answer {
    result.has(answer) == any entry in @log {
      entry.offer == Offer { to: trader, swap: answer.swap } and entry.is_yes == answer.is_yes
    }
  }

  entries = @log.filter(entry => entry.offer.to == trader)
  entries.map(entry => Answer { swap: entry.offer.swap, is_yes: entry.is_yes })
}

// A trader's chart goes by all of their answers, from every day, and by nobody else's.
pub fn Sight.chart_of(self, trader: Int) -> Chart {
  claim every values: Values {
    result.possible.has(values) == every entry in @log {
      entry.offer.to != trader or values.accepts(entry.offer.swap) == entry.is_yes
    }
  }

  claim has_no_repeats(result.possible)

  Chart(@answers_from(trader))
}
