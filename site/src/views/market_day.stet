// Lays out the whole screen for one market.
import ../art/riverbank { Riverbank }
import ../art/sky { Sky }
import ../cast
import ../open_market
import ../plans
import ../rules/builder { Number }
import ../rules/score
import ./baskets { two_baskets }
import ./chart_panel { ChartPanel }
import ./ending { Ending }
import ./errand_panel { ErrandPanel }
import ./masthead { Masthead }
import ./moorings { Moorings }
import ./offer_panel { OfferPanel }
import ./plan_panel { PlanPanel }

pub view MarketDay(number: Number) {
  live sight = open_market.sight
  live people = List.filled_by(@sight.cargo.stocks.size, boat => cast.person(number, boat))
  live charts = plans.walk.charts  // These are the real ones, which are slow to work out twice.
  live baskets = two_baskets()

  <div class="scene {score.hour(@sight).name}">
    <Sky daylight_used={score.daylight_used(@sight)}/>
    <Riverbank/>
    <Masthead number={number}/>
    <Moorings
      sight={@sight}
      people={@people}
      chosen={@baskets.chosen}
      on.choose={@baskets.row_to(value)}
    />
  </div>
  <div class="deck" tabindex="-1">
    <ErrandPanel sight={@sight} is_first_market={number == 1} on.leave={@baskets.put_away()}/>
    if @sight.stage == :haggling {
      <OfferPanel
        baskets={@baskets}
        sight={@sight}
        people={@people}
        cargo={@baskets.sketch?.setting.cargo else @sight.cargo}
        chart={@baskets.sketch?.setting.chart else @charts[@baskets.chosen]}
      />
    } else {
      <Ending
        number={number}
        sight={@sight}
        solution={open_market.solution}
        people={@people}
        on.leave={@baskets.put_away()}
      />
    }
    <ChartPanel
      sight={@sight}
      solution={open_market.solution}
      people={@people}
      charts={@charts}
      chosen={@baskets.chosen}
      supposed={@baskets.sketch?.setting.chart}
      weighed={@baskets.weighed}
    />
    if @sight.stage == :haggling {
      <PlanPanel baskets={@baskets} sight={@sight} people={@people}/>
    }
  </div>
}
