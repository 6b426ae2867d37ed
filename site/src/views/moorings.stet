// The row of boats. The player's comes first, and each trader's is a button.
import ../art/boat_art { BoatArt }
import ../cast { Person }
import ../rules/visit { Visit }
import ./basket_view { BasketLine }

pub view Moorings(visit: Visit, people: List<Person>, chosen: Int, on.choose: Int) {
  <div class="moorings" role="group" aria-label="Boats" style.--berths={people.size + 1}>
    <div class="berth yours">
      <BoatArt cargo={visit.boats.hold} shirt="#fff4dc" skin="#d9a070" mood={:waiting}/>
      <span class="tag"><b>"You"</b> <BasketLine basket={visit.boats.hold}/></span>
    </div>
    for i, person in people key i {
      stock = visit.boats.traders[i].stock
      <button
        class="plain berth"
        style.--berth={i + 1}
        aria-label="Trade with {person.title}"
        aria-describedby="stock-{i}"
        aria-pressed={i == chosen}
        on.click={on.choose(i)}
      >
        <BoatArt cargo={stock} shirt={person.shirt} skin={person.skin} mood={:waiting}/>
        <span class="tag" id="stock-{i}"><b>{person.title}</b> <BasketLine basket={stock}/></span>
      </button>
    }
  </div>
}
