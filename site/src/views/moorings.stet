// The row of boats. The player's comes first, and each trader's is a button.
import ../art/boat_art { BoatArt, Mood }
import ../art/toss { Toss }
import ../cast { Person }
import ../rules/visit { Entry, Visit }
import ./basket_view { BasketLine }

pub view Moorings(visit: Visit, people: List<Person>, chosen: Int, on.choose: Int) {
  live latest = visit.offers_today().last()

  <div class="moorings" role="group" aria-label="Boats" style.--berths={people.size + 1}>
    <div class="berth yours">
      <BoatArt cargo={visit.boats.hold} shirt="#fff4dc" skin="#d9a070" mood={:waiting}/>
      <span class="tag"><b>"You"</b> <BasketLine basket={visit.boats.hold}/></span>
    </div>
    for i, person in people key i {
      stock = visit.boats.traders[i].stock
      <button
        class="plain berth"
        style.--berth={i + 1}
        aria-label="Trade with {person.title}"
        aria-describedby="stock-{i}"
        aria-pressed={i == chosen}
        on.click={on.choose(i)}
      >
        <BoatArt cargo={stock} shirt={person.shirt} skin={person.skin} mood={mood(@latest, i)}/>
        if @latest is some(entry) and entry.offer.to == i {
          <Bubble key={visit.log.size} person={person} is_yes={entry.is_yes}/>
          if entry.is_yes { <Toss key={visit.log.size} swap={entry.offer.swap}/> }
        }
        <span class="tag" id="stock-{i}"><b>{person.title}</b> <BasketLine basket={stock}/></span>
      </button>
    }
  </div>
  <p class="sr-only" id="reply" role="status">
    if @latest is some(entry) { {report(entry, people[entry.offer.to])} }
  </p>
}

view Bubble(person: Person, is_yes: Bool) {
  <span class="bubble" class.yes={is_yes}>
    {if is_yes { person.yes } else { person.no }}
  </span>
}

fn mood(latest: Entry?, trader: Int) -> Mood {
  entry = latest else return :waiting
  if entry.offer.to != trader { return :waiting }
  if entry.is_yes { :pleased } else { :unmoved }
}

fn report(entry: Entry, person: Person) -> Text {
  verb = if entry.is_yes { "took" } else { "refused" }
  "{person.title} {verb} {entry.offer.swap.give.in_words()} for {entry.offer.swap.get.in_words()}."
}
