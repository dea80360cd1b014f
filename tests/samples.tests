// Short ways to write the values that tests need, using only what the package's users can.
import polyratio { Feedback, Fraction, Polynomial, Ratio }

pub fn fraction(numerator: Int, denominator: Int = 1) -> Fraction {
  Fraction.from_ints(numerator, denominator) catch _ { panic("a sample divides by zero") }
}

pub fn ratio(numerator: [Int], denominator: [Int] = [1]) -> Ratio {
  Ratio.from_ints(numerator, denominator) catch _ { panic("a sample divides by zero") }
}

// Returns the product of some polynomials, each to a power.
pub fn product(factors: [(List<Int>, Int)]) -> Polynomial {
  var total = Polynomial.from_ints([1])
  for (factor, power) in factors {
    for _ in 0..power { total = total.mul(Polynomial.from_ints(factor)) }
  }

  total
}

// The roots are (real ± sqrt(-spread)) / scale, or just real / scale if there's no spread.
pub data Roots { real: Int, spread: u8?, scale: Int } where -9 <= real <= 9 and 1 <= scale <= 19

pub fn Roots.factor(self) -> List<Int> {
  spread = @spread else return [@scale, -@real]
  [@scale * @scale, -2 * @scale * @real, @real * @real + spread]
}

// These are few, so that parts often share a root, and mostly positive, so that loops are often
// stable.
type Coefficient = Int where -1 <= it <= 4

type SmallPart { numerator: [Coefficient; 3], denominator: [Coefficient; 3] }

pub type SmallLoop { first: SmallPart, others: List<SmallPart>, pub sign: Feedback }

// Returns one to three parts that have no holes.
pub fn SmallLoop.parts(self) -> List<Ratio> {
  var parts: List<Ratio> = [@first.ratio()]
  for other in @others.first_items(2) { parts.push(other.ratio()) }
  parts
}

fn SmallPart.ratio(self) -> Ratio {
  (above, below) = (@numerator.map(n => Int(n)), @denominator.map(n => Int(n)))
  (if below.all(n => n == 0) { ratio(above) } else { ratio(above, below) }).without_holes()
}
