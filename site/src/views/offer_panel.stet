// Where the player fills two baskets, for a real offer or for a step of the plan.
import icons { Icon }
import ../cast { Person }
import ../plans
import ../rules/boats { Cargo, Offer }
import ../rules/chart { Chart }
import ../rules/plan { most_steps }
import ../rules/reading { Forecast }
import ../rules/values { Swap }
import ../rules/sight { Obstacle, Sight }
import ../rules/summary { Summary }
import ../rules/verdict { Verdict }
import ./baskets { Sketch, two_baskets }
import ./plan_lines { SummaryLine, VerdictLine }
import ./scales { Scales }
import ./tray { Tray }

// For a step, the cargo and the chart are as the earlier steps would leave them.
pub view OfferPanel(
  baskets: two_baskets,
  sight: Sight,
  people: List<Person>,
  cargo: Cargo,
  chart: Chart,
) {
  live offer = baskets.offer
  live person = people[baskets.chosen]
  live is_planning = baskets.sketch is not none

  <section
    class="panel offer"
    tabindex="-1"
    class.planning={@is_planning}
    aria-label={if @is_planning { "Planning" } else { "Your offer" }}
  >
    <div class="mode">
      <div class="segmented" role="group" aria-label="What the baskets are for">
        <button
          class="small"
          aria-pressed={not @is_planning}
          on.click={baskets.switch_to_real_offer()}
        >
          "Real offer"
        </button>
        <button class="small" aria-pressed={@is_planning} on.click={baskets.switch_to_plan()}>
          "Plan"
        </button>
      </div>
      <small>
        if @is_planning { "Nothing here is offered." } else { "A yes here is binding." }
      </small>
    </div>
    <header>
      <h2 id="baskets" tabindex="-1">{title(baskets.sketch, @person)}</h2>
      <button
        class="ghost small"
        aria-label="Empty the baskets"
        aria-disabled={@offer.swap == Swap {}}
        on.click={baskets.pick(Swap {})}
      >
        "Empty"
      </button>
      <button class="ghost small" on.click={baskets.row_to((baskets.chosen + 1) % people.size)}>
        "Next boat" <Icon name={icons.chevron_right}/>
      </button>
    </header>
    <div class="trays">
      <Tray swap={@offer.swap} side={:give} supply={cargo.hold} on.pick={baskets.pick(value)}/>
      <Tray
        swap={@offer.swap}
        side={:get}
        supply={cargo.stocks[@offer.to]}
        on.pick={baskets.pick(value)}
      />
    </div>
    if @is_planning and not plans.plan.steps.is_empty() {
      <PlanRecap summary={plans.summary} verdicts={plans.walk.verdicts}/>
    }
    <Scales chart={chart} swap={@offer.swap} person={@person}/>
    if baskets.sketch is some(sketch) {
      <StepFooter
        sketch={sketch}
        person={@person}
        offer={@offer}
        on.keep={baskets.keep_step()}
        on.cancel={baskets.close_step()}
      />
    } else {
      <RealFooter
        sight={sight}
        person={@person}
        chart={chart}
        offer={@offer}
        on.offer={baskets.make_offer(baskets.offer)}
      />
    }
  </section>
}

fn title(sketch: Sketch?, person: Person) -> Text {
  step = sketch else return "Make {person.title} an offer"
  if step.replaces is not none { return "Change step {step.earlier + 1} with {person.title}" }
  if step.earlier == most_steps { return "The plan is full" }
  "Plan step {step.earlier + 1} with {person.title}"
}

// The plan's summary is repeated here, since on a phone the plan and the list are out of sight.
// A screen reader already hears it change in the plan, so this isn't a live region too.
view PlanRecap(summary: Summary?, verdicts: List<Verdict>) {
  <p class="recap">"Your plan: " <SummaryLine summary={summary} verdicts={verdicts}/></p>
}

view RealFooter(sight: Sight, person: Person, chart: Chart, offer: Offer, on.offer) {
  live obstacle = sight.obstacle(offer)
  live latest = sight.offers_today().last()
  live has_just_agreed = @latest is some(entry) and entry.is_yes and entry.offer.to == offer.to

  <footer>
    <p class="outlook">
      if @obstacle is some(obstacle) {
        <Advice obstacle={obstacle} person={person} has_just_agreed={@has_just_agreed}/>
      } else {
        <Outlook forecast={reading.forecast(chart, offer.swap)}/>
      }
    </p>
    <button
      class="primary"
      aria-disabled={@obstacle is not none}
      on.click={if @obstacle is none { on.offer() }}
    >
      "Make the offer"
    </button>
  </footer>
}

view StepFooter(sketch: Sketch, person: Person, offer: Offer, on.keep, on.cancel) {
  live is_change = sketch.replaces is not none
  live is_ready = sketch.earlier < most_steps and plan.has_both_baskets(offer.swap)

  <footer>
    <p class="outlook">
      if @is_ready {
        <VerdictLine verdict={sketch.setting.verdict(offer)} person={person}/>
      } else if sketch.earlier == most_steps {
        "A plan can have {most_steps} steps. Remove one to make room."
      } else if not offer.swap.give.is_empty() {
        "Now pick what you'd want from {person.title}."
      } else if sketch.earlier == 0 {
        "Pick some of your fruit to give."
      } else {
        "Pick from what you'd have after step {sketch.earlier}."
      }
    </p>
    if @is_change {
      <button class="ghost" on.click={on.cancel()}>"Cancel"</button>
    }
    <button class="pencil" aria-disabled={not @is_ready} on.click={if @is_ready { on.keep() }}>
      if @is_change { "Save the step" } else { "Add to the plan" }
    </button>
  </footer>
}

view Outlook(forecast: Forecast) {
  match forecast {
    :sure_yes => {
      <b class="yes">"A sure yes."</b> " You'll learn nothing new."
    }
    :sure_no => {
      <b class="no">"A sure no."</b> " The chart already rules it out."
    }
    :open(percent) => {
      <b>"{percent}% of the chart says yes,"</b> " and a yes is binding."
    }
  }
}

// The answer is repeated here, since on a phone the boats may be out of sight.
view Advice(obstacle: Obstacle, person: Person, has_just_agreed: Bool) {
  match obstacle {
    :nothing_given if has_just_agreed => {
      <b class="yes">"{person.title} said yes."</b> " Pick fruit for your next offer."
    }
    :nothing_given => "Pick some of your fruit to give."
    :nothing_asked => "Now pick what you want from {person.title}."
    :already_refused => {
      <b class="no">"{person.title} said no."</b> " Give more, or ask for less."
    }
    :no_such_fruit | :day_is_over => "This offer can't be made."
  }
}
