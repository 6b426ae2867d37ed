import widgets/dialog
import ./art/fruit_art { FruitShapes }
import ./views/market_day { MarketDay }

view Page() {
  <main class="light">
    <FruitShapes/>
    <MarketDay number={1}/>
    <dialog.ConfirmDialog/>
  </main>
}
