// Where the player fills two baskets, for a real offer or for a step of the plan.
import icons { Icon }
import ../cast { Person }
import ../rules/boats { Cargo, Offer }
import ../rules/chart { Chart }
import ../rules/plan { most_steps }
import ../rules/reading { Forecast }
import ../rules/values { Swap }
import ../rules/sight { Obstacle, Sight }
import ../rules/summary { Summary }
import ../rules/verdict { Setting, Verdict }
import ./plan_lines { SummaryLine, VerdictLine }
import ./scales { Scales }
import ./tray { Tray }

// The children are a RealFooter or a StepFooter. `recap` goes just under the baskets.
pub view OfferPanel(
  title: Str,
  is_planning: Bool,
  cargo: Cargo,
  person: Person,
  chart: Chart,
  offer: Offer,
  recap: view(),
  children: view(),
  on.planning: Bool,
  on.pick: Swap,
  on.next_boat,
) {
  <section
    class="panel offer"
    tabindex="-1"
    class.planning={is_planning}
    aria-label={if is_planning { "Planning" } else { "Your offer" }}
  >
    <div class="mode">
      <div class="segmented" role="group" aria-label="What the baskets are for">
        <button class="small" aria-pressed={not is_planning} on.click={on.planning(false)}>
          "Real offer"
        </button>
        <button class="small" aria-pressed={is_planning} on.click={on.planning(true)}>
          "Plan"
        </button>
      </div>
      <small>
        if is_planning { "Nothing here is offered." } else { "A yes here is binding." }
      </small>
    </div>
    <header>
      <h2 id="baskets" tabindex="-1">{title}</h2>
      <button
        class="ghost small"
        aria-label="Empty the baskets"
        aria-disabled={offer.swap == Swap {}}
        on.click={on.pick(Swap {})}
      >
        "Empty"
      </button>
      <button class="ghost small" on.click={on.next_boat()}>
        "Next boat" <Icon name={icons.chevron_right}/>
      </button>
    </header>
    <div class="trays">
      <Tray swap={offer.swap} side={:give} supply={cargo.hold} on.pick={on.pick(value)}/>
      <Tray swap={offer.swap} side={:get} supply={cargo.stocks[offer.to]} on.pick={on.pick(value)}/>
    </div>
    recap()
    <Scales chart={chart} swap={offer.swap} person={person}/>
    children()
  </section>
}

// The plan's summary is repeated here, since on a phone the plan and the list are out of sight.
// A screen reader already hears it change in the plan, so this isn't a live region too.
pub view PlanRecap(summary: Summary?, verdicts: List<Verdict>) {
  <p class="recap">"Your plan: " <SummaryLine summary={summary} verdicts={verdicts}/></p>
}

pub view RealFooter(sight: Sight, person: Person, chart: Chart, offer: Offer, on.offer) {
  live obstacle = sight.obstacle(offer)
  live latest = sight.offers_today().last()
  live has_just_agreed = @latest is some(entry) and entry.is_yes and entry.offer.to == offer.to

  <footer>
    <p class="outlook">
      if @obstacle is some(obstacle) {
        <Advice obstacle={obstacle} person={person} has_just_agreed={@has_just_agreed}/>
      } else {
        <Outlook forecast={reading.forecast(chart, offer.swap)}/>
      }
    </p>
    <button
      class="primary"
      aria-disabled={@obstacle is not none}
      on.click={if @obstacle is none { on.offer() }}
    >
      "Make the offer"
    </button>
  </footer>
}

// `earlier` is the number of steps before this one.
pub view StepFooter(
  setting: Setting,
  person: Person,
  offer: Offer,
  earlier: Int,
  is_change: Bool,
  on.keep,
  on.cancel,
) {
  live is_ready = earlier < most_steps and plan.has_both_baskets(offer.swap)

  <footer>
    <p class="outlook">
      if @is_ready {
        <VerdictLine verdict={setting.verdict(offer)} person={person}/>
      } else if earlier == most_steps {
        "A plan can have {most_steps} steps. Remove one to make room."
      } else if not offer.swap.give.is_empty() {
        "Now pick what you'd want from {person.title}."
      } else if earlier == 0 {
        "Pick some of your fruit to give."
      } else {
        "Pick from what you'd have after step {earlier}."
      }
    </p>
    if is_change {
      <button class="ghost" on.click={on.cancel()}>"Cancel"</button>
    }
    <button class="pencil" aria-disabled={not @is_ready} on.click={if @is_ready { on.keep() }}>
      if is_change { "Save the step" } else { "Add to the plan" }
    </button>
  </footer>
}

view Outlook(forecast: Forecast) {
  match forecast {
    :sure_yes => {
      <b class="yes">"A sure yes."</b> " You'll learn nothing new."
    }
    :sure_no => {
      <b class="no">"A sure no."</b> " The chart already rules it out."
    }
    :open(percent) => {
      <b>"{percent}% of the chart says yes,"</b> " and a yes is binding."
    }
  }
}

// The answer is repeated here, since on a phone the boats may be out of sight.
view Advice(obstacle: Obstacle, person: Person, has_just_agreed: Bool) {
  match obstacle {
    :nothing_given if has_just_agreed => {
      <b class="yes">"{person.title} said yes."</b> " Pick fruit for your next offer."
    }
    :nothing_given => "Pick some of your fruit to give."
    :nothing_asked => "Now pick what you want from {person.title}."
    :already_refused => {
      <b class="no">"{person.title} said no."</b> " Give more, or ask for less."
    }
    :no_such_fruit | :day_is_over => "This offer can't be made."
  }
}
