// Where the player fills two baskets and makes an offer.
import ../cast { Person }
import ../rules/boats { Offer }
import ../rules/chart { Chart }
import ../rules/reading { Forecast }
import ../rules/values { Swap }
import ../rules/visit { Obstacle, Visit }
import ./scales { Scales }
import ./tray { Tray }

pub view OfferPanel(
  visit: Visit,
  person: Person,
  chart: Chart,
  offer: Offer,
  on.pick: Swap,
  on.offer,
) {
  live obstacle = visit.obstacle(offer)

  <section class="panel offer" aria-label="Your offer">
    <header>
      <h2>"Make {person.title} an offer"</h2>
      <button class="ghost small" aria-disabled={offer.swap == Swap {}} on.click={on.pick(Swap {})}>
        "Empty the baskets"
      </button>
    </header>
    <div class="trays">
      <Tray swap={offer.swap} side={:give} supply={visit.boats.hold} on.pick={on.pick(value)}/>
      <Tray
        swap={offer.swap}
        side={:get}
        supply={visit.boats.traders[offer.to].stock}
        on.pick={on.pick(value)}
      />
    </div>
    <Scales chart={chart} swap={offer.swap} person={person}/>
    <footer>
      <p class="outlook">
        if @obstacle is some(obstacle) {
          {advice(obstacle, person)}
        } else {
          <Outlook forecast={reading.forecast(chart, offer.swap)}/>
        }
      </p>
      <button
        class="primary"
        aria-disabled={@obstacle is not none}
        on.click={if @obstacle is none { on.offer() }}
      >
        "Make the offer"
      </button>
    </footer>
  </section>
}

view Outlook(forecast: Forecast) {
  match forecast {
    :sure_yes => {
      <b class="yes">"A sure yes."</b> " You'll learn nothing new."
    }
    :sure_no => {
      <b class="no">"A sure no."</b> " The chart already rules it out."
    }
    :open(percent) => {
      <b>"{percent}% of the chart says yes,"</b> " and a yes is binding."
    }
  }
}

fn advice(obstacle: Obstacle, person: Person) -> Text {
  match obstacle {
    :nothing_given => "Pick some of your fruit to give."
    :nothing_asked => "Now pick what you want from {person.title}."
    :already_refused => "{person.title} has refused this. Give more, or ask for less."
    :no_such_fruit => "That fruit has gone."
    :day_is_over => "The day's trading is over."
  }
}
