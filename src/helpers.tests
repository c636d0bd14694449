// What the tests of several modules share.
import big { Integer }
import ./fraction { Fraction }

pub fn ratio(above: Int, below: Int) -> Fraction {
  Fraction(Integer.from_int(above), Integer.from_int(below))
}
