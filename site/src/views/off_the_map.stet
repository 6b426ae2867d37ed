// The games at markets that have only a number. Finding a game's stars means replaying it, so only
// the rows near the visible ones are drawn.
import ../open_market
import ../progress
import ../rules/builder { Number }
import ./star_row { StarRow }

pub view OffTheMap(markets: List<Number>, on.go) {
  <section class="off-the-map" aria-label="Off the map">
    <h3>"Off the map"</h3>
    <ul>
      for number in markets row_height 44 {
        <li>
          <a
            href="?market={number}"
            aria-current={if number == open_market.number { "page" }}
            on.click={on.go()}
          >
            <span>"Market {number}"</span>
            <StarRow stars={progress.stars_at(number)}/>
          </a>
        </li>
      }
    </ul>
  </section>
}
