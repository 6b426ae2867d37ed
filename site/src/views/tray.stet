// One side's fruit, laid out for the player to pick from.
import icons { Icon }
import ../art/fruit_art { FruitIcon }
import ../rules/draft { Side }
import ../rules/fruit { Basket, Count, Fruit }
import ../rules/values { Swap }

// A step of the plan may have more in its basket than there would be in the boat.
pub view Tray(swap: Swap, side: Side, supply: Basket, on.pick: Swap) {
  <div class="tray {side.name}" role="group" aria-label="You {side.name}">
    <h3>"You {side.name}"</h3>
    for fruit in supply.plus(draft.basket(swap, side)).kinds() {
      <Shelf
        verb={if side == :give { "Give" } else { "Get" }}
        fruit={fruit}
        picked={draft.basket(swap, side).count(fruit)}
        supply={supply.count(fruit)}
        on.pick={on.pick(draft.pick(swap, side, fruit, value))}
      />
    }
  </div>
}

// Pressing the third piece picks three. The keyboard has the two steppers instead, which stay
// enabled at their limits so that they don't lose the focus.
view Shelf(verb: Str, fruit: Fruit, picked: Count, supply: Count, on.pick: Count) {
  <div class="shelf">
    <button
      class="icon step"
      aria-label="{verb} fewer {fruit.many}"
      aria-disabled={picked == 0}
      on.click={if picked > 0 { on.pick(picked - 1) }}
    >
      <Icon name={icons.minus}/>
    </button>
    <div class="pieces">
      for count in 1..=supply {
        <button
          class="plain piece"
          class.picked={count <= picked}
          tabindex="-1"
          aria-label="{verb} {fruit.counted(count)}"
          aria-pressed={count == picked}
          on.click={on.pick(if count == picked { 0 } else { count })}
        >
          <FruitIcon fruit={fruit}/>
        </button>
      }
    </div>
    <output class.zero={picked == 0} class.short={picked > supply} aria-label="{verb} {fruit.many}">
      "{picked}"
    </output>
    <button
      class="icon step"
      aria-label="{verb} more {fruit.many}"
      aria-disabled={picked >= supply}
      on.click={if picked < supply { on.pick(picked + 1) }}
    >
      <Icon name={icons.plus}/>
    </button>
  </div>
}
