// The whole screen for one market.
import ../art/riverbank { Riverbank }
import ../cast
import ../rules/builder { Number }
import ../rules/visit { Visit }
import ./moorings { Moorings }

pub view MarketDay(number: Number) {
  var chosen = 0

  live market = builder.build(number)
  live visit = Visit(@market)
  live people = List.filled_by(@market.opening.traders.size, boat => cast.person(number, boat))

  <div class="scene">
    <Riverbank/>
    <header><h1>"What's a Pineapple Worth?"</h1></header>
    <Moorings visit={@visit} people={@people} chosen={@chosen} on.choose={@chosen = value}/>
  </div>
}
