// The open market's plan, what it comes to, and the changes that are made to it.
import json
import ./open_market
import ./rules/plan { Change, Plan }
import ./rules/sight { Entry }
import ./rules/summary { sum_up }
import ./rules/verdict { Walk }
import ./saving

// This is none if the plan can't be read.
live readable: Plan? = if saving.plan_text(open_market.number) is some(text) {
  Plan.read(text, open_market.sight.opening)
} else {
  Plan()
}

pub live plan = @readable else Plan()
pub live is_damaged = @readable is none
pub live is_unsaved = saving.has_unsaved_plan(open_market.number)

pub live walk = Walk(open_market.sight, @plan.offers())
pub live summary = sum_up(@walk)

pub fn change(wanted: Change) {
  saving.begin_planning(open_market.number)
  save(it => it.apply(wanted))
}

// Any move drops a plan that can't be read, and an answer may take a step off one that can.
pub fn follow_move(answer: Entry?) {
  save(it => if answer is some(entry) { it.hear(entry) })
}

pub fn wipe() { saving.save_plan(open_market.number, none) }

fn save(make_change: fn(edit Plan)) {
  var changed = copy @plan
  make_change(edit changed)
  saving.save_plan(
    open_market.number,
    if changed.steps.is_empty() { none } else { json.encode(changed) },
  )
}
