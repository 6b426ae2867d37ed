// The row of boats. The player's comes first, and each trader's is a button.
import ../art/boat_art { BoatArt, Mood }
import ../art/toss { Toss }
import ../cast { Person }
import ../rules/sight { Entry, Sight }
import ./basket_view { BasketLine }

pub view Moorings(sight: Sight, people: List<Person>, chosen: Int, on.choose: Int) {
  live latest = sight.offers_today().last()

  <div class="moorings" role="group" aria-label="Boats" style.--berths={people.size + 1}>
    <div class="berth yours">
      <BoatArt cargo={sight.cargo.hold} shirt="#fff4dc" skin="#d9a070" mood={:waiting}/>
      <span class="tag"><b>"You"</b> <BasketLine basket={sight.cargo.hold}/></span>
    </div>
    for i, person in people key i {
      stock = sight.cargo.stocks[i]
      <button
        class="plain berth"
        style.--berth={i + 1}
        aria-label="Trade with {person.title}"
        aria-describedby="stock-{i}"
        aria-pressed={i == chosen}
        on.click={on.choose(i)}
      >
        <BoatArt cargo={stock} shirt={person.shirt} skin={person.skin} mood={mood(@latest, i)}/>
        if @latest is some(entry) and entry.offer.to == i {
          <Bubble key={sight.log.size} person={person} is_yes={entry.is_yes}/>
          if entry.is_yes { <Toss key={sight.log.size} swap={entry.offer.swap}/> }
        }
        <span class="tag" id="stock-{i}"><b>{person.title}</b> <BasketLine basket={stock}/></span>
      </button>
    }
  </div>
  <p class="sr-only" id="reply" role="status">
    if @latest is some(entry) {
      // Without the number, a repeated trade would change nothing here, and not be read out.
      "Offer {sight.offers_today().size}: {report(entry, people[entry.offer.to])}"
    }
  </p>
}

view Bubble(person: Person, is_yes: Bool) {
  <span class="bubble" class.yes={is_yes}>
    {if is_yes { person.yes } else { person.no }}
  </span>
}

fn mood(latest: Entry?, trader: Int) -> Mood {
  entry = latest else return :waiting
  if entry.offer.to != trader { return :waiting }
  if entry.is_yes { :pleased } else { :unmoved }
}

fn report(entry: Entry, person: Person) -> Text {
  verb = if entry.is_yes { "took" } else { "refused" }
  "{person.title} {verb} {entry.offer.swap.give.in_words()} for {entry.offer.swap.get.in_words()}."
}
