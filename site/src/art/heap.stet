// Draws every piece in a basket, stacked as a greengrocer would.
import ../rules/fruit { Basket, Fruit }

data Piece { fruit: Fruit, x: F64, y: F64, scale: F64 }

const usual_spacing = 22.0

// The heap stands on y = 0 and is centered on x = 0. Its pieces shrink if they need to, to fit.
pub view Heap(basket: Basket, width: F64) {
  <g class="heap">
    for i, piece in stack(basket, width) key i {
      <use
        href="#shape-{piece.fruit.name}"
        transform="translate({piece.x} {piece.y}) scale({piece.scale})"
      />
    }
  </g>
}

fn stack(basket: Basket, width: F64) -> List<Piece> {
  fruits = basket.pieces()
  base = base_size(fruits.size)
  spacing = min(usual_spacing, width / F64(base))

  // Filling the places from left to right keeps each kind of fruit together.
  var pieces = List<Piece>()
  for i, place in pyramid(base)[..fruits.size].sorted() {
    pieces.push(Piece {
      fruit: fruits[i],
      x: F64(place.0) * spacing / 2.0,
      y: -(F64(place.1) * 0.8 + 0.5) * spacing,
      scale: spacing / 31.0,
    })
  }

  pieces.sort_with((a, b) => a.y < b.y)
  pieces
}

// The bottom row is one piece wider than it has to be, since a sharp peak looks unsteady.
fn base_size(count: Int) -> Int {
  var base = 1
  while base * (base - 1) / 2 < count { base += 1 }
  base
}

// Lists a pyramid's places from the bottom up, each as half steps from the middle and a row.
fn pyramid(base: Int) -> List<(Int, Int)> {
  var places = List<(Int, Int)>()
  for row in 0..base {
    for column in 0..base - row { places.push((2 * column + row + 1 - base, row)) }
  }

  places
}

test "a heap of any size shows each piece once, within its width" {
  basket = Basket { counts: [each(0, 1, 10), 0, each(0, 2, 80), 0, 0] }
  pieces = stack(basket, 140.0)
  for fruit in Fruit.all {
    expect pieces.count(piece => piece.fruit == fruit) == basket.count(fruit)
  }

  expect pieces.all(piece => piece.x.abs() < 70.0)
}
