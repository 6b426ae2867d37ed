import icons { Icon }
import ../cast
import ../rules/builder { Number }
import ./help { Help }
import ./river_map { RiverMap }

pub view Masthead(number: Number) {
  var shows_map = false
  var shows_help = false

  <header>
    <h1>"What's a Pineapple Worth?"</h1>
    <button aria-haspopup="dialog" on.click={@shows_map = true}>
      <Icon name={icons.map}/> "Market {number}: {cast.place(number)}"
    </button>
    <button aria-haspopup="dialog" on.click={@shows_help = true}>"How to play"</button>
  </header>
  if @shows_help { <Help on.close={@shows_help = false}/> }
  if @shows_map { <RiverMap on.close={@shows_map = false}/> }
}
