// Where the player fills two baskets and makes an offer.
import icons { Icon }
import ../cast { Person }
import ../rules/boats { Offer }
import ../rules/chart { Chart }
import ../rules/reading { Forecast }
import ../rules/values { Swap }
import ../rules/sight { Obstacle, Sight }
import ./scales { Scales }
import ./tray { Tray }

pub view OfferPanel(
  sight: Sight,
  person: Person,
  chart: Chart,
  offer: Offer,
  on.pick: Swap,
  on.offer,
  on.next_boat,
) {
  live obstacle = sight.obstacle(offer)
  live latest = sight.offers_today().last()
  live has_just_agreed = @latest is some(entry) and entry.is_yes and entry.offer.to == offer.to

  <section class="panel offer" aria-label="Your offer">
    <header>
      <h2>"Make {person.title} an offer"</h2>
      <button
        class="ghost small"
        aria-label="Empty the baskets"
        aria-disabled={offer.swap == Swap {}}
        on.click={on.pick(Swap {})}
      >
        "Empty"
      </button>
      <button class="ghost small" on.click={on.next_boat()}>
        "Next boat" <Icon name={icons.chevron_right}/>
      </button>
    </header>
    <div class="trays">
      <Tray swap={offer.swap} side={:give} supply={sight.cargo.hold} on.pick={on.pick(value)}/>
      <Tray
        swap={offer.swap}
        side={:get}
        supply={sight.cargo.stocks[offer.to]}
        on.pick={on.pick(value)}
      />
    </div>
    <Scales chart={chart} swap={offer.swap} person={person}/>
    <footer>
      <p class="outlook">
        if @obstacle is some(obstacle) {
          <Advice obstacle={obstacle} person={person} has_just_agreed={@has_just_agreed}/>
        } else {
          <Outlook forecast={reading.forecast(chart, offer.swap)}/>
        }
      </p>
      <button
        class="primary"
        aria-disabled={@obstacle is not none}
        on.click={if @obstacle is none { on.offer() }}
      >
        "Make the offer"
      </button>
    </footer>
  </section>
}

view Outlook(forecast: Forecast) {
  match forecast {
    :sure_yes => {
      <b class="yes">"A sure yes."</b> " You'll learn nothing new."
    }
    :sure_no => {
      <b class="no">"A sure no."</b> " The chart already rules it out."
    }
    :open(percent) => {
      <b>"{percent}% of the chart says yes,"</b> " and a yes is binding."
    }
  }
}

// The answer is repeated here, since on a phone the boats may be out of sight.
view Advice(obstacle: Obstacle, person: Person, has_just_agreed: Bool) {
  match obstacle {
    :nothing_given if has_just_agreed => {
      <b class="yes">"{person.title} said yes."</b> " Pick fruit for your next offer."
    }
    :nothing_given => "Pick some of your fruit to give."
    :nothing_asked => "Now pick what you want from {person.title}."
    :already_refused => {
      <b class="no">"{person.title} said no."</b> " Give more, or ask for less."
    }
    :no_such_fruit | :day_is_over => "This offer can't be made."
  }
}
