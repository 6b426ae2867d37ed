import ../art/fruit_art { FruitIcon }
import ../rules/fruit { Basket }
import ../rules/values { Swap }

// A basket as a line of counts and pictures, which a screen reader gets as words.
pub view BasketLine(basket: Basket) {
  <span class="basket-line" role="img" aria-label={basket.in_words()}>
    for fruit in basket.kinds() {
      <span>"{basket.count(fruit)}" <FruitIcon fruit={fruit}/></span>
    }
  </span>
}

pub view SwapLine(swap: Swap) {
  <span class="swap-line">
    <BasketLine basket={swap.give}/> "for" <BasketLine basket={swap.get}/>
  </span>
}
