// The named markets, along a river that doubles back at the end of each row.
import router
import widgets/dialog
import ../cast { places }
import ../open_market
import ../progress
import ../rules/builder { Number, last_number }
import ./off_the_map { OffTheMap }
import ./star_row { StarRow }

const stops_in_a_row = 4

pub view RiverMap(on.close) {
  live elsewhere = progress.played_after(places.size)

  fn row_off_the_map() {
    router.push("?market={places.size + 1 + Random.below(last_number - places.size)}")
    on.close()
  }

  <dialog.Dialog
    class="river-map"
    class.has-list={not @elsewhere.is_empty()}
    aria-label="The river"
    on.close={on.close()}
  >
    <h2>"The river"</h2>
    <p>"The markets grow as you go downstream. Stop at any of them."</p>
    <nav aria-label="Markets">
      <svg viewBox="0 0 400 300" preserveAspectRatio="none" aria-hidden="true">
        <path d="M-10 38Q20 26 50 32T150 32 250 32 350 32C408 30 408 134 350 132Q300 142 250 132T150 132 50 132C-8 130-8 234 50 232Q100 242 150 232T250 232 350 232 420 232"/>
      </svg>
      for number in 1..=places.size { <Stop number={number} on.go={on.close()}/> }
    </nav>
    if not @elsewhere.is_empty() { <OffTheMap markets={@elsewhere} on.go={on.close()}/> }
    <footer>
      <button on.click={row_off_the_map()}>"Find a market off the map"</button>
      <button on.click={on.close()}>"Close"</button>
    </footer>
  </dialog.Dialog>
}

view Stop(number: Number, on.go) {
  live row = (number - 1) / stops_in_a_row
  live along = (number - 1) % stops_in_a_row

  <a
    href="?market={number}"
    style.grid-row={@row + 1}
    style.grid-column={if @row % 2 == 0 { @along + 1 } else { stops_in_a_row - @along }}
    aria-current={if number == open_market.number { "page" }}
    autofocus={number == open_market.number}
    on.click={on.go()}
  >
    <b>"{number}"</b>
    <span>{cast.place(number)}</span>
    <StarRow stars={progress.stars_at(number)}/>
  </a>
}
