// The kinds of fruit, and baskets of them.
import json { Json }

pub table Fruit | one: Str     | many: Str {
  pineapple     | "pineapple"  | "pineapples"
  mango         | "mango"      | "mangoes"
  coconut       | "coconut"    | "coconuts"
  lime          | "lime"       | "limes"
  mangosteen    | "mangosteen" | "mangosteens"
}

// Gives words such as "3 mangoes".
pub fn Fruit.counted(self, count: Int) -> Text { "{count} {if count == 1 { @one } else { @many }}" }

// Fruit comes in whole pieces, and nobody can owe any.
pub type Count = Int where it >= 0

pub data Basket { counts: [Count; 5] = [0; 5] }
pub Basket is Json

pub fn Basket.of(fruit: Fruit, count: Count) -> Basket { Basket {}.having(fruit, count) }

pub fn Basket.count(self, fruit: Fruit) -> Count { @counts[Int(fruit)] }

// Returns this basket with a different count of one fruit.
pub fn Basket.having(self, fruit: Fruit, count: Count) -> Basket {
  var counts = @counts
  counts[Int(fruit)] = count
  Basket { counts }
}

pub fn Basket.filled_by(count: fn(Fruit) -> Count) -> Basket {
  Basket {
    counts: [count(:pineapple), count(:mango), count(:coconut), count(:lime), count(:mangosteen)],
  }
}

pub fn Basket.kinds(self) -> List<Fruit> { Fruit.all.filter(fruit => @count(fruit) > 0) }

pub fn Basket.pieces(self) -> List<Fruit> {
  @kinds().flat_map(fruit => List.filled(@count(fruit), fruit))
}

pub fn Basket.is_empty(self) -> Bool { Fruit.all.all(fruit => @count(fruit) == 0) }

pub fn Basket.covers(self, other: Basket) -> Bool {
  claim result == every fruit: Fruit { @count(fruit) >= other.count(fruit) }

  Fruit.all.all(fruit => @count(fruit) >= other.count(fruit))
}

pub fn Basket.plus(self, other: Basket) -> Basket {
  claim every fruit: Fruit { result.count(fruit) == @count(fruit) + other.count(fruit) }

  Basket.filled_by(fruit => @count(fruit) + other.count(fruit))
}

// Returns what's left after taking out as much of `other` as is here.
pub fn Basket.without(self, other: Basket) -> Basket {
  claim every fruit: Fruit {
    result.count(fruit) == max(@count(fruit) - other.count(fruit), 0)
  }

  Basket.filled_by(fruit => max(@count(fruit) - other.count(fruit), 0))
}

// Gives words such as "1 pineapple, 2 mangoes and 3 limes".
pub fn Basket.in_words(self) -> Text {
  var parts = @kinds().map(fruit => fruit.counted(@count(fruit)))
  last = parts.pop() else return "nothing"
  if parts.is_empty() { last } else { "{parts.join(", ")} and {last}" }
}
