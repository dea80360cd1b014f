// The rows of a stability test's table, kept to a limited number of bits.
//
// Exact rows get longer at each step, by as much as the polynomial's own coefficients, and yet only
// their signs matter. So each entry here is rounded, and carries a bound on its error. A sign is
// then either certain or unknown, and a test that meets an unknown one starts again with more bits.
// With enough of them nothing is rounded, so every sign is settled in the end.
import big { Integer }
import ./formal { Whole }
import ./int_polynomial { IntPolynomial }
import ./integers { exact_quotient }

// The precision to try first, which is enough for most short polynomials.
const first_bits = 256

// An error is kept to this many bits, since the digits below those say nothing.
const error_bits = 32

// The number `value / scale`.
spec data Exact { value: Int, scale: Int } where scale > 0

// The exact number is within `error` of `center`.
type Estimate { center: Integer, error: Integer, exact: ProofOnly<Exact> }
  claim (@exact.value - @exact.scale * @center.value()).abs() <= @exact.scale * @error.value()

fn Estimate.of(number: Integer) -> Estimate {
  Estimate {
    center: number,
    error: Integer.from_int(0),
    exact: proof_only(Exact { value: number.value(), scale: 1 }),
  }
}

fn Estimate.is_zero(self) -> Bool { @center.is_zero() and @error.is_zero() }

fn Estimate.mul(self, other: Estimate) -> Estimate {
  Estimate {
    center: @center.mul(other.center),
    error: @center.abs().mul(other.error).add(@error.mul(other.center.abs().add(other.error))),
    exact: proof_only(
      Exact { value: @exact.value * other.exact.value, scale: @exact.scale * other.exact.scale }
    ),
  }
}

fn Estimate.sub(self, other: Estimate) -> Estimate {
  proved require @exact.scale == other.exact.scale

  Estimate {
    center: @center.sub(other.center),
    error: @error.add(other.error),
    exact: proof_only(Exact { ..@exact, value: @exact.value - other.exact.value }),
  }
}

// Divides by a positive number that the caller knows to be a factor of the center and the error.
fn Estimate.unscale(self, factor: Integer) -> Estimate {
  proved require factor.value() > 0

  Estimate {
    center: exact_quotient(@center, factor),
    error: exact_quotient(@error, factor),
    exact: proof_only(Exact { ..@exact, scale: @exact.scale * factor.value() }),
  }
}

// Divides by 2^bits. The center and the error each lose less than 1, and an exact zero stays one.
fn Estimate.shr(self, bits: Size) -> Estimate {
  Estimate {
    center: @center.shr(bits),
    error: if @is_zero() { @error } else { @error.shr(bits).add_int(2) },
    exact: proof_only(Exact { ..@exact, scale: @exact.scale * big.power(2, bits) }),
  }
}

// Returns how many bits can go, if `bits` are to be kept of those that mean something.
fn Estimate.spare_bits(self, bits: Size) -> Size {
  max(0, max(@center.magnitude.bit_length() - bits, @error.magnitude.bit_length() - error_bits))
}

// Estimates of a polynomial's coefficients, all divided by the same positive number.
pub type Row { entries: List<Estimate>, scale: ProofOnly<Whole> }
  claim @scale.value > 0 and every entry in @entries { entry.exact.scale == @scale.value }

// The exact coefficient of x^power.
pub spec fn Row.term(self, power: Int) -> Int {
  if 0 <= power < @entries.size { @entries[power].exact.value } else { 0 }
}

pub fn Row.of(polynomial: IntPolynomial) -> Row {
  claim every power: Int { result.term(power) == polynomial.term(power) }

  entries = polynomial.coefficients.map(coefficient => Estimate.of(coefficient))
  Row { entries, scale: proof_only(Whole { value: 1 }) }
}

fn Row.entry(self, power: Int) -> Estimate {
  claim result.exact == Exact { value: @term(power), scale: @scale.value }

  if 0 <= power < @entries.size { return @entries[power] }
  zero = Integer.from_int(0)
  Estimate { center: zero, error: zero, exact: proof_only(Exact { value: 0, scale: @scale.value }) }
}

// Returns false if it's only near zero, or may be.
pub fn Row.is_surely_zero(self, power: Size) -> Bool {
  claim if result { @term(power) == 0 }

  @entry(power).is_zero()
}

// Returns none if the error is too large to tell.
pub fn Row.is_positive(self, power: Size) -> Bool? {
  claim if result is some(answer) { answer == (@term(power) > 0) }

  entry = @entry(power)
  if entry.center.compare(entry.error) > 0 { return true }
  if entry.center.add(entry.error).sign() <= 0 { false } else { none }
}

// Returns the terms up to x^degree, in the opposite order.
pub fn Row.mirrored(self, degree: Size) -> Row {
  claim every power: Int {
    result.term(power) == if power < 0 { 0 } else { @term(degree - power) }
  }

  Row { entries: List.filled_by(degree + 1, power => @entry(degree - power)), scale: @scale }
}

// Cancels the term in x^degree, by taking a multiple of `x^shift * other` from a multiple of this.
// Returns the terms below it.
pub fn Row.eliminated(self, degree: Size, other: Row, shift: Size) -> Row {
  claim every power: Int {
    result.term(power)
      == if power < degree {
        other.term(degree - shift) * @term(power) - @term(degree) * other.term(power - shift)
      } else {
        0
      }
  }

  (pivot, above) = (other.entry(degree - shift), @entry(degree))
  Row {
    entries: List.filled_by(degree, power => {
      pivot.mul(@entry(power)).sub(above.mul(other.entry(power - shift)))
    }),
    scale: proof_only(Whole { value: other.scale.value * @scale.value }),
  }.reduced()
}

// Divides an exact row by what its entries share, or they would double in length at each step.
fn Row.reduced(take self) -> Row {
  claim every power: Int { result.term(power) == (old self).term(power) }

  if @entries.any(entry => not entry.error.is_zero()) { return self }
  common = IntPolynomial.new(@entries.map(entry => entry.center)).content().abs()
  if common.compare(Integer.from_int(1)) <= 0 { return self }
  Row {
    entries: @entries.map(entry => entry.unscale(common)),
    scale: proof_only(Whole { value: @scale.value * common.value() }),
  }
}

// Rounds all the entries at one place, which leaves `bits` bits in each of the first `count`.
pub fn Row.rounded(take self, bits: Size, count: Size) -> Row {
  claim every power: Int { result.term(power) == (old self).term(power) }

  spare = @entries.first_items(count)
      .filter_map(entry => if entry.is_zero() { none } else { entry.spare_bits(bits) })
      .min()
    else 0
  if spare == 0 { return self }
  Row {
    entries: @entries.map(entry => entry.shr(spare)),
    scale: proof_only(Whole { value: @scale.value * big.power(2, spare) }),
  }
}

// How a test's table ended. `unsure` holds how many rows had a certain sign.
pub type Attempt = settled(Bool) | unsure(Size)

// Returns the verdict of a table that has this many rows, once `attempt` has the bits to reach one.
//
// A root on the boundary would only show with no rounding at all. So before any more bits are
// spent, `is_ruled_out` gets to look for one in some other way.
pub inline fn settle(rows: Size, attempt: fn(Size) -> Attempt, is_ruled_out: fn() -> Bool) -> Bool {
  var bits = first_bits
  loop {
    match attempt(bits) {
      :settled(verdict) => return verdict
      :unsure(done) => {
        if bits == first_bits and is_ruled_out() { return false }

        // Each row tends to use up as many bits as the last. Aiming a little beyond that pace is
        // far cheaper than doubling, which may fall just short and then go far past.
        bits = (bits * rows / (done + 1) * 9 / 8).clamp(bits * 3 / 2, bits * 4)
      }
    }
  }
}
