// The whole screen for one market.
import ../art/riverbank { Riverbank }
import ../art/sky { Sky }
import ../cast
import ../progress
import ../rules/boats { Offer }
import ../rules/builder { Number }
import ../rules/draft
import ../rules/fruit { Basket }
import ../rules/score
import ../rules/values { Swap }
import ../rules/verdict { Walk }
import ../rules/visit { Move }
import ./chart_panel { ChartPanel }
import ./ending { Ending }
import ./errand_panel { ErrandPanel }
import ./masthead { Masthead }
import ./moorings { Moorings }
import ./offer_panel { OfferPanel }
import ./plan_panel { PlanPanel }

pub view MarketDay(number: Number) {
  var chosen = 0
  var picked = Swap {}

  live sight = progress.sight
  live people = List.filled_by(@sight.cargo.stocks.size, boat => cast.person(number, boat))
  live charts = List.filled_by(@people.size, trader => @sight.chart_of(trader))
  live offer = Offer {
    to: @chosen,
    swap: draft.within(@picked, @sight.cargo.hold, @sight.cargo.stocks[@chosen]),
  }

  live walk = Walk(@sight, progress.plan.offers())

  // The chart only looks ahead once there's fruit in both baskets.
  live weighed: Swap? = if @sight.obstacle(@offer) is none { @offer.swap } else { none }

  // The player's basket comes along to the next boat, but the trader's stays behind.
  fn row_to(trader: Int) {
    if trader != @chosen { @picked.get = Basket {} }
    @chosen = trader
  }

  // A refused offer stays in the baskets, to be sweetened.
  fn make_offer() {
    progress.record(progress.bookmark, :offer(@offer))
    if @sight.log.last()?.is_yes == true { @picked = Swap {} }
  }

  fn leave(move: Move) {
    progress.record(progress.bookmark, move)
    @picked = Swap {}
  }

  <div class="scene {score.hour(@sight).name}">
    <Sky daylight_used={score.daylight_used(@sight)}/>
    <Riverbank/>
    <Masthead number={number}/>
    <Moorings sight={@sight} people={@people} chosen={@chosen} on.choose={row_to(value)}/>
  </div>
  <div class="deck" tabindex="-1">
    <ErrandPanel sight={@sight} is_first_market={number == 1} on.leave={@picked = Swap {}}/>
    if @sight.stage == :haggling {
      <OfferPanel
        sight={@sight}
        person={@people[@chosen]}
        chart={@charts[@chosen]}
        offer={@offer}
        on.pick={@picked = value}
        on.offer={make_offer()}
        on.next_boat={row_to((@chosen + 1) % @people.size)}
      />
      <PlanPanel sight={@sight} people={@people} steps={progress.plan.steps} walk={@walk}/>
    } else {
      <Ending
        number={number}
        sight={@sight}
        solution={progress.solution}
        people={@people}
        on.move={leave(value)}
      />
    }
    <ChartPanel
      sight={@sight}
      solution={progress.solution}
      people={@people}
      charts={@charts}
      chosen={@chosen}
      weighed={@weighed}
    />
  </div>
}
