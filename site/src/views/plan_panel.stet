// The plan's steps, and what they come to.
import icons { Icon }
import extra/sortable { Sortable }
import ../cast { Person }
import ../plans
import ../rules/plan { Step, most_steps }
import ../rules/sight { Entry, Sight }
import ../rules/verdict { Verdict }
import ./basket_view { BasketLine, SwapLine }
import ./baskets { two_baskets }
import ./plan_lines { SummaryLine, VerdictLine }
import ./warning { Warning }

data Row { step: Step, number: Int, person: Person, verdict: Verdict }

pub view PlanPanel(baskets: two_baskets, sight: Sight, people: List<Person>) {
  live steps = plans.plan.steps
  live verdicts = plans.walk.verdicts
  live changing = baskets.sketch?.replaces
  live rows = List.filled_by(@steps.size, i => Row {
    step: @steps[i],
    number: i + 1,
    person: people[@steps[i].offer.to],
    verdict: @verdicts[i],
  })

  fn move(id: Int, to: Int) {
    if @steps.first_where(step => step.id == id) is some(step) {
      baskets.change_plan(:move(step, to: to))
    }
  }

  // This takes the focus when the step that had it is removed.
  <section class="panel plan" aria-label="Your plan" tabindex="-1">
    <header>
      <h2>"Your plan"</h2>
      <p class="total" aria-live="polite" aria-atomic="true">
        if @steps.is_empty() {
          "Try out a chain of swaps before you're bound to it. Planning is free."
        } else {
          <SummaryLine summary={plans.summary} verdicts={@verdicts}/>
        }
      </p>
      <button
        class="small"
        aria-disabled={@steps.size == most_steps}
        on.click={if @steps.size < most_steps { baskets.begin_step() }}
      >
        "Add a step"
      </button>
      <button
        class="small"
        aria-disabled={@steps.is_empty()}
        on.click={if not @steps.is_empty() { baskets.change_plan(:clear) }}
      >
        "Clear the plan"
      </button>
    </header>
    if plans.is_unsaved {
      <Warning>
        "This plan couldn't be saved, so its changes will be lost when the page closes."
      </Warning>
    }
    if @rows.first() is some(first) {
      <FirstOffer
        first={first}
        is_open={first.step == @changing}
        latest={sight.offers_today().last()}
        people={people}
        on.offer={baskets.offer_step(first.step)}
      />
      <Sortable
        class="steps"
        label="Steps"
        flow={:across}
        items={@rows}
        id={row => row.step.id}
        name={row => "step {row.number}"}
        on.move={move(value.id, value.to.index)}
      >
        view row(row) {
          <Card
            row={row}
            is_open={row.step == @changing}
            on.open={baskets.open_step(row.step)}
            on.remove={baskets.change_plan(:remove(row.step))}
          />
        }
      </Sortable>
    }
  </section>
}

// The answer is repeated here, since the boats may be out of sight.
view FirstOffer(first: Row, is_open: Bool, latest: Entry?, people: List<Person>, on.offer) {
  live can_offer = first.verdict.can_go_ahead() and not is_open

  <div class="first-offer">
    // After a yes this button offers the next step, so a double click mustn't press it again.
    <button
      class="primary"
      aria-disabled={not @can_offer}
      aria-describedby={if is_open { "save-first" }}
      on.click={if @can_offer and event.click_count < 2 { on.offer() }}
    >
      "Offer step 1 to {first.person.title}"
    </button>
    <p>
      if is_open {
        <b id="save-first">"Save or cancel your change to step 1 first."</b>
      } else {
        "This is a real offer, and a yes is binding."
      }
      if latest is some(entry) {
        " Last time, "
        <b class={if entry.is_yes { "yes" } else { "no" }}>
          "{people[entry.offer.to].title} said {if entry.is_yes { "yes" } else { "no" }}."
        </b>
      }
    </p>
  </div>
}

view Card(row: Row, is_open: Bool, on.open, on.remove) {
  <div
    class="planned"
    class.open={is_open}
    class.blocked={row.verdict.is_blocked()}
    class.idle={row.verdict is :unjudged | :not_needed}
  >
    <p class="deal">
      <b>"{row.number}. {row.person.title}"</b> <SwapLine swap={row.step.offer.swap}/>
    </p>
    <p class="verdict"><VerdictLine verdict={row.verdict} person={row.person}/></p>
    if row.verdict is :weighed(_, hold) {
      <p class="leaves">"Leaves you " <BasketLine basket={hold}/></p>
    }
    <div class="tools">
      <button class="ghost icon" aria-label="Change step {row.number}" on.click={on.open()}>
        <Icon name={icons.pencil}/>
      </button>
      <button class="ghost icon" aria-label="Remove step {row.number}" on.click={on.remove()}>
        <Icon name={icons.trash_2}/>
      </button>
    </div>
  </div>
}
