// A mixed number in its lowest terms, such as 2, ¾ or 1⅕.
pub view Fraction(top: Int, bottom: Int) {
  live whole = top / bottom
  live rest = top % bottom
  live divisor = common_divisor(@rest, bottom)

  if @rest == 0 {
    "{@whole}"
  } else {
    if @whole > 0 { "{@whole} " }
    <sup>"{@rest / @divisor}"</sup> "/" <sub>"{bottom / @divisor}"</sub>
  }
}

fn common_divisor(a: Int, b: Int) -> Int {
  if b == 0 { a } else { common_divisor(b, a % b) }
}
