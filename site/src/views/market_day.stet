// The whole screen for one market.
import ../art/riverbank { Riverbank }
import ../art/sky { Sky }
import ../cast
import ../open_market
import ../plans
import ../progress
import ../rules/boats { Offer }
import ../rules/builder { Number }
import ../rules/draft
import ../rules/fruit { Basket }
import ../rules/plan { Change, Step, most_steps }
import ../rules/score
import ../rules/summary { sum_up }
import ../rules/values { Swap }
import ../rules/verdict { Walk }
import ../rules/visit { Move }
import ./chart_panel { ChartPanel }
import ./ending { Ending }
import ./errand_panel { ErrandPanel }
import ./masthead { Masthead }
import ./moorings { Moorings }
import ./offer_panel { OfferPanel, PlanRecap, RealFooter, StepFooter }
import ./plan_panel { PlanPanel }

pub view MarketDay(number: Number) {
  var chosen = 0
  var picked = Swap {}
  var wants_to_plan = false
  var opened: Step? = none

  live sight = open_market.sight
  live people = List.filled_by(@sight.cargo.stocks.size, boat => cast.person(number, boat))
  live person = @people[@chosen]

  live steps = plans.plan.steps
  live walk = Walk(@sight, plans.plan.offers())
  live charts = @walk.charts  // These are the real ones, which are slow to work out twice.
  live summary = sum_up(@walk)
  live is_planning = @wants_to_plan and @sight.stage == :haggling

  // If the step that was opened has gone, the baskets are for a new one.
  live changing = @steps.first_where(step => step == @opened)
  live earlier = @steps.find_where(step => step == @opened) else @steps.size
  live setting = if @is_planning { some(@walk.setting(@earlier, @chosen)) } else { none }

  // A real offer is fitted to the boats, but a step is never trimmed.
  live offer = Offer {
    to: @chosen,
    swap: if @is_planning {
      @picked
    } else {
      draft.within(@picked, @sight.cargo.hold, @sight.cargo.stocks[@chosen])
    },
  }

  // The chart only looks ahead once there's fruit in both baskets.
  live can_be_weighed = if @is_planning {
    plan.has_both_baskets(@offer.swap)
  } else {
    @sight.obstacle(@offer) is none
  }

  live weighed: Swap? = if @can_be_weighed { @offer.swap } else { none }

  live title: Text = if not @is_planning {
    "Make {@person.title} an offer"
  } else if @changing is not none {
    "Change step {@earlier + 1} with {@person.title}"
  } else if @earlier == most_steps {
    "The plan is full"
  } else {
    "Plan step {@earlier + 1} with {@person.title}"
  }

  // The player's basket comes along to the next boat, but the trader's stays behind.
  fn row_to(trader: Int) {
    if trader != @chosen { @picked.get = Basket {} }
    @chosen = trader
  }

  // A refused offer stays in the baskets, to be sweetened.
  fn make_offer() {
    progress.record(open_market.bookmark, :offer(@offer))
    if @sight.log.last()?.is_yes == true { @picked = Swap {} }
  }

  // While the player is planning, their baskets and their boat are left alone.
  fn offer_step(step: Step) {
    if not @is_planning { row_to(step.offer.to) }
    progress.record(open_market.bookmark, :offer(step.offer))
    if not @is_planning and @sight.log.last()?.is_yes == true { @picked = Swap {} }
    if @sight.stage == :haggling { close_step_if_gone() } else { put_baskets_away() }
  }

  fn leave(move: Move) {
    progress.record(open_market.bookmark, move)
    put_baskets_away()
  }

  fn put_baskets_away() {
    close_step()
    @wants_to_plan = false
  }

  // An offer can become a step, but fruit that was picked for a step is never left ready to offer.
  fn set_planning(is_wanted: Bool) {
    if is_wanted == @is_planning { return }
    if not is_wanted { return put_baskets_away() }
    @picked = @offer.swap
    @wants_to_plan = true
  }

  fn begin_step() {
    if @opened is not none { close_step() }
    set_planning(true)
    Window.focus("baskets")
  }

  fn open_step(step: Step) {
    @opened = step
    @chosen = step.offer.to
    @picked = step.offer.swap
    @wants_to_plan = true
    Window.focus("baskets")
  }

  fn close_step() {
    @opened = none
    @picked = Swap {}
  }

  fn close_step_if_gone() {
    if @opened is not none and @changing is none { close_step() }
  }

  fn keep_step() {
    plans.change(if @changing is some(step) { :rewrite(step, @offer) } else { :add(@offer) })
    close_step()
  }

  fn change_plan(change: Change) {
    plans.change(change)
    close_step_if_gone()
  }

  <div class="scene {score.hour(@sight).name}">
    <Sky daylight_used={score.daylight_used(@sight)}/>
    <Riverbank/>
    <Masthead number={number}/>
    <Moorings sight={@sight} people={@people} chosen={@chosen} on.choose={row_to(value)}/>
  </div>
  <div class="deck" tabindex="-1">
    <ErrandPanel sight={@sight} is_first_market={number == 1} on.leave={put_baskets_away()}/>
    if @sight.stage == :haggling {
      <OfferPanel
        title={@title}
        is_planning={@is_planning}
        cargo={@setting?.cargo else @sight.cargo}
        person={@person}
        chart={@setting?.chart else @charts[@chosen]}
        offer={@offer}
        on.planning={set_planning(value)}
        on.pick={@picked = value}
        on.next_boat={row_to((@chosen + 1) % @people.size)}
      >
        view recap() {
          if @is_planning and not @steps.is_empty() {
            <PlanRecap summary={@summary} verdicts={@walk.verdicts}/>
          }
        }
        if @setting is some(setting) {
          <StepFooter
            setting={setting}
            person={@person}
            offer={@offer}
            earlier={@earlier}
            is_change={@changing is not none}
            on.keep={keep_step()}
            on.cancel={close_step()}
          />
        } else {
          <RealFooter
            sight={@sight}
            person={@person}
            chart={@charts[@chosen]}
            offer={@offer}
            on.offer={make_offer()}
          />
        }
      </OfferPanel>
    } else {
      <Ending
        number={number}
        sight={@sight}
        solution={open_market.solution}
        people={@people}
        on.move={leave(value)}
      />
    }
    <ChartPanel
      sight={@sight}
      solution={open_market.solution}
      people={@people}
      charts={@charts}
      chosen={@chosen}
      supposed={@setting?.chart}
      weighed={@weighed}
    />
    if @sight.stage == :haggling {
      <PlanPanel
        sight={@sight}
        people={@people}
        steps={@steps}
        walk={@walk}
        summary={@summary}
        changing={@changing}
        on.add={begin_step()}
        on.open={open_step(value)}
        on.change={change_plan(value)}
        on.offer={offer_step(value)}
      />
    }
  </div>
}
