import site
import widgets/dialog
import ./art/fruit_art { FruitShapes }
import ./open_market
import ./plans
import ./progress
import ./saving
import ./views/market_day { MarketDay }
import ./views/unsaved_work { UnsavedWork }
import ./views/warning { Warning }

const config = site.Config { base: "./" }

// A market's stars, chart and plan are only wiped after the player has agreed to that.
claim before progress.wipe(_) { dialog.confirm returned true }

// Nothing else writes to the journal, so nothing else can take back a move.
// A plan is only ever written under a key of its own, as saving.stet claims.
claim never uses Storage.set except [progress.record, progress.wipe, plans.change]

view Page() {
  // This takes the focus when the market that had it is left.
  <main class="light" tabindex="-1">
    <FruitShapes/>
    <UnsavedWork/>
    if saving.has_unplaced_damage {
      <Warning>
        "Your saved games couldn't be read, so your stars and charts may be missing."
      </Warning>
    }
    if open_market.is_damaged {
      <Warning key={open_market.number}>
        "This market's saved game couldn't be read, so it starts afresh."
      </Warning>
    }
    if plans.is_damaged {
      <Warning key={open_market.number}>
        "This market's saved plan couldn't be read, so it's been dropped."
      </Warning>
    }
    <MarketDay key={open_market.number} number={open_market.number}/>
    <dialog.ConfirmDialog/>
  </main>
}
