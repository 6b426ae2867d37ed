import icons { Icon }
import ../art/fruit_art { FruitIcon }
import ../rules/fruit { Basket }

pub view ShoppingList(list: Basket, hold: Basket) {
  <h2>"Shopping list"</h2>
  <ul class="shopping">
    for fruit in list.kinds() {
      (wanted, held) = (list.count(fruit), hold.count(fruit))
      <li class.done={held >= wanted} style.--filled="{min(100, 100 * held / wanted)}%">
        <FruitIcon fruit={fruit}/>
        <b>{fruit.counted(wanted)}</b>
        <small>
          if held >= wanted { <Icon name={icons.check}/> }
          {standing(held - wanted)}
        </small>
      </li>
    }
  </ul>
}

fn standing(extra: Int) -> Text {
  if extra < 0 { return "need {-extra}" }
  if extra == 0 { "got them" } else { "{extra} spare" }
}
