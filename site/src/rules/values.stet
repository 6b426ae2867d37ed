// What fruit is worth to a trader, and how that decides their answer.
import json { Json }
import ./fruit { Basket, Fruit }

// A yes or a no can only reveal how values compare, so one fruit has to be the yardstick.
// Everyone's values are measured on a scale where a pineapple is 6, which divides neatly into
// halves and thirds.
pub const pineapple_value = 6
pub const top_value = 12

pub type Value = Int where 1 <= it <= top_value

pub data Values { mango: Value, coconut: Value, lime: Value, mangosteen: Value }

// The baskets are named from the player's side.
pub data Swap { give: Basket = Basket {}, get: Basket = Basket {} }
pub Swap is Json

pub fn Values.of(self, fruit: Fruit) -> Value {
  match fruit {
    :pineapple => pineapple_value
    :mango => @mango
    :coconut => @coconut
    :lime => @lime
    :mangosteen => @mangosteen
  }
}

pub fn Values.worth(self, basket: Basket) -> Int {
  claim result == Fruit.all.sum(fruit => basket.count(fruit) * @of(fruit))

  basket.count(:pineapple) * pineapple_value
    + basket.count(:mango) * @mango
    + basket.count(:coconut) * @coconut
    + basket.count(:lime) * @lime
    + basket.count(:mangosteen) * @mangosteen
}

pub fn Values.accepts(self, swap: Swap) -> Bool { @worth(swap.give) >= @worth(swap.get) }

// How much more the player's basket is worth than the trader's, by these values.
pub spec fn excess(swap: Swap, values: Values) -> Int {
  Fruit.all.sum(fruit => (swap.give.count(fruit) - swap.get.count(fruit)) * values.of(fruit))
}
