// One tab's games, or its plans, that storage has refused. In a clash, what's saved wins.
import ./builder { Number }

// `base` is what was saved when the work was done. None stands for no game, or no plan.
data Work<T> { base: T?, latest: T? }

pub type Unsaved<T> {
  work: Map<Number, Work<T>> = Map(),
  pub readonly dropped: List<Number> = [],  // The markets where work has given way.
}

pub fn Unsaved.new() -> Unsaved<T> { Unsaved {} }

pub fn Unsaved.has(self, number: Number) -> Bool { @work.has(number) }

pub fn Unsaved.markets(self) -> List<Number> {
  claim every number: Number { result.has(number) == @has(number) }

  @work.keys()
}

// What the tab shows at a market, and so what it would save there.
pub fn Unsaved.shown<T: Equal + Copy + Owned>(self, number: Number, saved: read T?) -> T? {
  // Whatever is shown is either saved, or known not to be.
  claim result == saved or @has(number)

  if @work.get(number) is some(work) and work.base == saved { work.latest } else { saved }
}

// The market comes last among `markets`, as the one that was worked on most recently.
pub fn Unsaved.keep<T: Equal + Copy + Owned>(
  edit self,
  number: Number,
  saved: read T?,
  latest: read T?,
) {
  claim @shown(number, saved) == latest and @has(number) == (latest != saved)

  // It never takes the place of anything else that's saved there later.
  claim every newer: T? { newer == saved or @shown(number, newer) == newer }

  claim every other: Number { other == number or @work.get(other) == old @work.get(other) }
  claim @dropped == old @dropped

  @work.retain((other, _) => other != number)
  if latest != saved { @work[number] = Work { base: saved, latest } }
}

pub fn Unsaved.mark_all_saved(edit self) { @work.clear() }

// Drops the work at each market where another tab has saved something since.
pub fn Unsaved.give_way<T: Equal + Copy + Owned>(edit self, saved: Map<Number, T>) {
  claim every number: Number {
    if (old @work).get(number) is some(work) and work.base != saved.get(number) {
      not @has(number) and @dropped.has(number)
    } else {
      @work.get(number) == old @work.get(number)
        and @dropped.has(number) == old @dropped.has(number)
    }
  }

  @dropped += @markets().filter(number => @work[number].base != saved.get(number))
  @work.retain((number, work) => work.base == saved.get(number))
}

pub fn Unsaved.end_drop_warning(edit self, number: Number) {
  claim every other: Number {
    @dropped.has(other) == (other != number and old @dropped.has(other))
  }

  claim identical(@work, old @work)

  @dropped.retain(other => other != number)
}
