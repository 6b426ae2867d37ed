import ../rules/values { pineapple_value }
import ./fraction { Fraction }

// Gives a worth on the traders' scale in words such as "1⅔ pineapples".
pub view Pineapples(worth: Int) {
  <Fraction top={worth} bottom={pineapple_value}/>
  if worth > pineapple_value { " pineapples" } else { " pineapple" }
}
