import ../art/fruit_art { FruitIcon }
import ../rules/fruit { Basket }

// A basket as a line of counts and pictures, which a screen reader gets as words.
pub view BasketLine(basket: Basket) {
  <span class="basket-line" role="img" aria-label={basket.in_words()}>
    for fruit in basket.kinds() {
      <span>"{basket.count(fruit)}" <FruitIcon fruit={fruit}/></span>
    }
  </span>
}
