// The swaps that a player means to offer, in order. Nothing here asks whether they would work.
import json { Json }
import ./boats { Cargo, Offer }
import ./sight { Entry }
import ./values { Swap }

pub const most_steps = 12

// The id tells two equal swaps apart, and stays with its step when that's moved or changed.
pub data Step { id: Int, offer: Offer } where has_both_baskets(offer.swap)
pub Step is Json

pub type Plan { pub readonly steps: List<Step> }
  claim @steps.size <= most_steps
  // allow(slow-guard): the claim above keeps it to twelve steps.
  claim every later in 0..@steps.size {
    every earlier in 0..later { @steps[earlier].id != @steps[later].id }
  }

pub Plan is Json { is_saved = true }

// A change names its step in full, and does nothing if that has gone or been changed, as it may
// have been in another tab.
pub type Change = add(Offer) | rewrite(Step, Offer) | remove(Step) | move(Step, to: Int) | clear

pub fn has_both_baskets(swap: Swap) -> Bool { not swap.give.is_empty() and not swap.get.is_empty() }

pub fn Plan.new() -> Plan { Plan { steps: [] } }

// Returns none unless the text is a plan that could have been picked from these boats.
pub fn Plan.read(text: Str, opening: Cargo) -> Plan? {
  claim every saved: Plan {
    if json.spells(text, saved) {
      result
        == (if every step in saved.steps { is_in_market(step.offer, opening) } {
          some(saved)
        } else {
          none
        })
    }
  }

  plan = try json.try_decode<Plan>(text)
  if plan.steps.all(step => is_in_market(step.offer, opening)) { plan } else { none }
}

fn is_in_market(offer: Offer, opening: Cargo) -> Bool {
  all = opening.all_fruit()
  0 <= offer.to < opening.stocks.size and all.covers(offer.swap.give) and all.covers(offer.swap.get)
}

pub fn Plan.offers(self) -> List<Offer> { @steps.map(step => step.offer) }

pub fn Plan.apply(edit self, change: Change) {
  match change {
    :add(offer) => @add(offer)
    :rewrite(step, offer) => @rewrite(step, offer)
    :remove(step) => @remove(step)
    :move(step, to) => @move(step, to)
    :clear => @steps.clear()
  }
}

fn Plan.add(edit self, offer: Offer) {
  claim if (old @steps).size < most_steps and has_both_baskets(offer.swap) {
    @steps.last()?.offer == offer and @steps[..@steps.size - 1] == old @steps
  } else {
    identical(self, old self)
  }

  if @steps.size == most_steps or not has_both_baskets(offer.swap) { return }
  var id = 0
  while @steps.any(step => step.id == id) { id += 1 }
  @steps.push(Step { id, offer })
}

fn Plan.rewrite(edit self, step: Step, offer: Offer) {
  claim @steps.size == (old @steps).size
  claim every i, was in old @steps {
    if was == step and has_both_baskets(offer.swap) {
      @steps[i].id == was.id and @steps[i].offer == offer
    } else {
      @steps[i] == was
    }
  }

  at = @steps.find(step) else return
  if has_both_baskets(offer.swap) { @steps[at] = Step { id: step.id, offer } }
}

fn Plan.remove(edit self, step: Step) {
  claim if (old @steps).find(step) is some(at) {
    @steps == (old @steps)[..at] + (old @steps)[at + 1..]
  } else {
    identical(self, old self)
  }

  at = @steps.find(step) else return
  _ = @steps.remove(at)
}

// `to` is the number of other steps that will come before it.
fn Plan.move(edit self, step: Step, to: Int) {
  claim if (old @steps).find(step) is some(at) and 0 <= to < (old @steps).size {
    @steps[to] == step
      and @steps[..to] + @steps[to + 1..] == (old @steps)[..at] + (old @steps)[at + 1..]
  } else {
    identical(self, old self)
  }

  at = @steps.find(step) else return
  if not (0 <= to < @steps.size) { return }
  _ = @steps.remove(at)
  @steps.insert(to, step)
}

// A yes to exactly the first step takes it off, whichever button made the offer.
pub fn Plan.hear(edit self, entry: Entry) {
  claim if entry.is_yes and (old @steps).first()?.offer == entry.offer {
    @steps == (old @steps)[1..]
  } else {
    identical(self, old self)
  }

  if entry.is_yes and @steps.first()?.offer == entry.offer { _ = @steps.remove(0) }
}
