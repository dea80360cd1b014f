// The rows of a stability test's table, kept to a limited number of bits.
//
// Exact rows get longer at each step, by as much as the polynomial's own coefficients, and yet only
// their signs matter. So each entry here is rounded, and carries a bound on its error. A sign is
// then either certain or unknown, and a test that meets an unknown one starts again with more bits.
// With enough of them nothing is rounded, so every sign is settled in the end.
part estimates_proof

import big { Integer }
import ./formal { Whole }
import ./int_polynomial { IntPolynomial }
import ./integers { exact_quotient, floor, scale_both }

// The precision to try first, which is enough for most short polynomials.
const first_bits = 256

// An error is kept to this many bits, since the digits below those say nothing.
const error_bits = 32

// The exact number is within `error` of `center`.
type Estimate { center: Integer, error: Integer, exact: ProofOnly<Exact> }
  claim @exact.is_within(@error.value(), @center.value())

fn Estimate.of(number: Integer) -> Estimate {
  Estimate {
    center: number,
    error: Integer.from_int(0),
    exact: proof_only(Exact { value: number.value(), scale: 1 }),
  }
}

fn Estimate.is_zero(self) -> Bool { @center.is_zero() and @error.is_zero() }

fn Estimate.mul(self, other: Estimate) -> Estimate {
  claim result.exact == @exact.times(other.exact)

  proof product_is_within(
    @exact,
    @center.value(),
    @error.value(),
    other.exact,
    other.center.value(),
    other.error.value(),
  )
  Estimate {
    center: @center.mul(other.center),
    error: @center.abs().mul(other.error).add(@error.mul(other.center.abs().add(other.error))),
    exact: proof_only(@exact.times(other.exact)),
  }
}

fn Estimate.sub(self, other: Estimate) -> Estimate {
  proved require @exact.scale == other.exact.scale

  Estimate {
    center: @center.sub(other.center),
    error: @error.add(other.error),
    exact: proof_only(Exact { ..@exact, value: @exact.value - other.exact.value }),
  }
}

// Divides by a positive number that the caller knows to be a factor of the center and the error.
fn Estimate.unscale(self, factor: Integer) -> Estimate {
  proved require factor.value() > 0

  Estimate {
    center: exact_quotient(@center, factor),
    error: exact_quotient(@error, factor),
    exact: proof_only(Exact { ..@exact, scale: @exact.scale * factor.value() }),
  }
}

// Divides by 2^bits. The center and the error each lose less than 1, and an exact zero stays one.
fn Estimate.shr(self, bits: Size) -> Estimate {
  claim result.exact == Exact { ..@exact, scale: @exact.scale * big.power(2, bits) }

  Estimate {
    center: @center.shr(bits),
    error: if @is_zero() { @error } else { @error.shr(bits).add_int(2) },
    exact: proof_only(Exact { ..@exact, scale: @exact.scale * big.power(2, bits) }),
  }
}

fn Estimate.is_surely_positive(self) -> Bool { @center.compare(@error) > 0 }

// Returns how many bits can go, if `bits` are to be kept of those that mean something.
fn Estimate.spare_bits(self, bits: Size) -> Size {
  max(0, max(@center.magnitude.bit_length() - bits, @error.magnitude.bit_length() - error_bits))
}

// An estimate of `above / pivot`, times 2^bits.
type Multiplier { ratio: Estimate, bits: Size, above: ProofOnly<Exact>, pivot: ProofOnly<Exact> }
  claim @pivot.value > 0 and @ratio.exact == @above.over(@pivot, big.power(2, @bits))

fn Multiplier.new(above: Estimate, pivot: Estimate) -> Multiplier {
  proved require pivot.is_surely_positive()
  claim result.above == above.exact and result.pivot == pivot.exact

  prove pivot.exact.value > 0
  bits = pivot.center.magnitude.bit_length()
  center = floor(above.center.shl(bits), pivot.center)
  miss = pivot.center.add(above.error.shl(bits)).add(center.abs().mul(pivot.error))
  error = floor(miss, pivot.center.sub(pivot.error)).add_int(1)
  spec unit = big.power(2, bits)
  prove unit > 0
  proof quotient_is_within(above, pivot, unit, center.value(), error.value())
  ratio = Estimate { center, error, exact: proof_only(above.exact.over(pivot.exact, unit)) }
  Multiplier { ratio, bits, above: above.exact, pivot: pivot.exact }
}

// Returns `own - other * above / pivot`, where `own` is in the row of `above`, and `other` in that
// of `pivot`.
fn Multiplier.take_away(self, own: Estimate, other: Estimate) -> Estimate {
  proved require own.exact.scale == @above.scale, other.exact.scale == @pivot.scale
  claim result.exact == own.exact.less_multiple(other.exact, @above, @pivot)

  multiple = @ratio.mul(other).shr(@bits)
  spec exact = own.exact.less_multiple(other.exact, @above, @pivot)
  proof difference_is_within(own, multiple, other.exact, @above, @pivot, big.power(2, @bits))
  Estimate {
    center: own.center.sub(multiple.center),
    error: own.error.add(multiple.error),
    exact: proof_only(exact),
  }
}

// Estimates of a polynomial's coefficients, all divided by the same positive number.
pub type Row { entries: List<Estimate>, scale: ProofOnly<Whole> }
  claim @scale.value > 0 and every entry in @entries { entry.exact.scale == @scale.value }

// The exact coefficient of x^power.
pub spec fn Row.term(self, power: Int) -> Int {
  if 0 <= power < @entries.size { @entries[power].exact.value } else { 0 }
}

pub fn Row.of(polynomial: IntPolynomial) -> Row {
  claim every power: Int { result.term(power) == polynomial.term(power) }

  entries = polynomial.coefficients.map(coefficient => Estimate.of(coefficient))
  Row { entries, scale: proof_only(Whole { value: 1 }) }
}

fn Row.entry(self, power: Int) -> Estimate {
  claim result.exact == Exact { value: @term(power), scale: @scale.value }

  if 0 <= power < @entries.size { return @entries[power] }
  zero = Integer.from_int(0)
  Estimate { center: zero, error: zero, exact: proof_only(Exact { value: 0, scale: @scale.value }) }
}

// Returns false if it's only near zero, or may be.
pub fn Row.is_surely_zero(self, power: Size) -> Bool {
  claim if result { @term(power) == 0 }

  @entry(power).is_zero()
}

// Returns none if the error is too large to tell.
pub fn Row.is_positive(self, power: Size) -> Bool? {
  claim if result is some(answer) { answer == (@term(power) > 0) }

  entry = @entry(power)
  if entry.is_surely_positive() { return true }
  if entry.center.add(entry.error).sign() <= 0 { false } else { none }
}

// Returns the terms up to x^degree, in the opposite order.
pub fn Row.mirrored(self, degree: Size) -> Row {
  claim every power: Int {
    result.term(power) == if power < 0 { 0 } else { @term(degree - power) }
  }

  Row { entries: List.filled_by(degree + 1, power => @entry(degree - power)), scale: @scale }
}

// Cancels the term in x^degree, by taking a multiple of `x^shift * other` from a multiple of this.
// Returns the terms below it.
pub fn Row.eliminated(self, degree: Size, other: Row, shift: Size) -> Row {
  claim every power: Int {
    result.term(power)
      == if power < degree {
        other.term(degree - shift) * @term(power) - @term(degree) * other.term(power - shift)
      } else {
        0
      }
  }

  (pivot, above) = (other.entry(degree - shift), @entry(degree))
  if above.error.is_zero() or not pivot.is_surely_positive() {
    return Row {
      entries: List.filled_by(degree, power => {
        pivot.mul(@entry(power)).sub(above.mul(other.entry(power - shift)))
      }),
      scale: proof_only(Whole { value: other.scale.value * @scale.value }),
    }.reduced()
  }

  // This row is already rounded, so dividing by the pivot does no harm. It saves half the products.
  multiplier = Multiplier(above, pivot)
  Row {
    entries: List.filled_by(
      degree,
      power => multiplier.take_away(@entry(power), other.entry(power - shift)),
    ),
    scale: proof_only(Whole { value: pivot.exact.value * @scale.value }),
  }
}

// Divides an exact row by what its entries share, or they would double in length at each step.
fn Row.reduced(take self) -> Row {
  claim every power: Int { result.term(power) == (old self).term(power) }

  if @entries.any(entry => not entry.error.is_zero()) { return self }
  common = IntPolynomial.new(@entries.map(entry => entry.center)).content().abs()
  if common.compare(Integer.from_int(1)) <= 0 { return self }
  Row {
    entries: @entries.map(entry => entry.unscale(common)),
    scale: proof_only(Whole { value: @scale.value * common.value() }),
  }
}

// Rounds all the entries at one place, which leaves `bits` bits in each of the first `count`.
pub fn Row.rounded(take self, bits: Size, count: Size) -> Row {
  claim every power: Int { result.term(power) == (old self).term(power) }

  spare = @entries.first_items(count)
      .filter_map(entry => if entry.is_zero() { none } else { entry.spare_bits(bits) })
      .min()
    else 0
  if spare == 0 { return self }
  Row {
    entries: @entries.map(entry => entry.shr(spare)),
    scale: proof_only(Whole { value: @scale.value * big.power(2, spare) }),
  }
}

// How a test's table ended. `unsure` holds how many rows had a certain sign.
pub type Attempt = settled(Bool) | unsure(Size)

// Returns the verdict of a table that has this many rows, once `attempt` has the bits to reach one.
//
// A root on the boundary would only show with no rounding at all. So before any more bits are
// spent, `is_ruled_out` gets to look for one in some other way.
pub inline fn settle(rows: Size, attempt: fn(Size) -> Attempt, is_ruled_out: fn() -> Bool) -> Bool {
  var bits = first_bits
  loop {
    match attempt(bits) {
      :settled(verdict) => return verdict
      :unsure(done) => {
        if bits == first_bits and is_ruled_out() { return false }

        // Each row tends to use up as many bits as the last. Aiming a little beyond that pace is
        // far cheaper than doubling, which may fall just short and then go far past.
        bits = (bits * rows / (done + 1) * 5 / 4).clamp(bits * 3 / 2, bits * 4)
      }
    }
  }
}
