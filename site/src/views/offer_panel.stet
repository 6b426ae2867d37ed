// Where the player fills two baskets and makes an offer.
import ../cast { Person }
import ../rules/boats { Offer }
import ../rules/values { Swap }
import ../rules/visit { Obstacle, Visit }
import ./tray { Tray }

pub view OfferPanel(visit: Visit, person: Person, offer: Offer, on.pick: Swap, on.offer) {
  live obstacle = visit.obstacle(offer)

  <section class="panel offer" aria-label="Your offer">
    <header>
      <h2>"Make {person.title} an offer"</h2>
      <button class="ghost small" aria-disabled={offer.swap == Swap {}} on.click={on.pick(Swap {})}>
        "Empty the baskets"
      </button>
    </header>
    <div class="trays">
      <Tray swap={offer.swap} side={:give} supply={visit.boats.hold} on.pick={on.pick(value)}/>
      <Tray
        swap={offer.swap}
        side={:get}
        supply={visit.boats.traders[offer.to].stock}
        on.pick={on.pick(value)}
      />
    </div>
    <footer>
      <p class="outlook">
        if @obstacle is some(obstacle) { {advice(obstacle, person)} } else { "A yes is binding." }
      </p>
      <button
        class="primary"
        aria-disabled={@obstacle is not none}
        on.click={if @obstacle is none { on.offer() }}
      >
        "Make the offer"
      </button>
    </footer>
  </section>
}

fn advice(obstacle: Obstacle, person: Person) -> Text {
  match obstacle {
    :nothing_given => "Pick some of your fruit to give."
    :nothing_asked => "Now pick what you want from {person.title}."
    :already_refused => "{person.title} has refused this. Give more, or ask for less."
    :no_such_fruit => "That fruit has gone."
    :day_is_over => "The day's trading is over."
  }
}
