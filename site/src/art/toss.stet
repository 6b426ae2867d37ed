// The fruit of an accepted swap, thrown between the boats. It's drawn inside the trader's berth.
import ../rules/values { Swap }
import ./fruit_art { FruitIcon }

pub view Toss(swap: Swap) {
  for i, fruit in swap.give.pieces() key i {
    <span class="tossed" style.--turn={i}><FruitIcon fruit={fruit}/></span>
  }
  for i, fruit in swap.get.pieces() key i {
    <span class="tossed back" style.--turn={i + 3}><FruitIcon fruit={fruit}/></span>
  }
}
