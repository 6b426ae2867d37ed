import icons { Icon }
import ../cast
import ../rules/builder { Number }
import ./river_map { RiverMap }

pub view Masthead(number: Number) {
  var shows_map = false

  <header>
    <h1>"What's a Pineapple Worth?"</h1>
    <button aria-haspopup="dialog" on.click={@shows_map = true}>
      <Icon name={icons.map}/> "Market {number}: {cast.place(number)}"
    </button>
  </header>
  if @shows_map { <RiverMap on.close={@shows_map = false}/> }
}
