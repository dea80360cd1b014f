// Adds partial fractions up again, into the ratio that they came from.
part of polyratio

pub fn Term.to_ratio(self) -> Ratio {
  claim every x: Int { result.at(x).matches(@at(x)) } by { sums.powers_of_one(@power) }
  claim every z: Point {
    result.is_defined_at(z) == not whole_of(@factor).is_zero_at(z)
  }

  bottom = whole_of(@factor).pow(@power).scale(divisor_of(@numerator))
  cancel(whole_of(@numerator), bottom, IntPolynomial.one())
}

// Adds the parts up again, which gives the ratio that they came from, with its holes.
pub fn PartialFractions.sum(self) -> Ratio {
  claim every x: Int { result.at(x).matches(with_holes(@at(x), @holes, x)) }
  claim every z: Point {
    result.is_defined_at(z) == (not whole_of(@holes).is_zero_at(z) and are_defined_at(@terms, z))
  }

  var total = Ratio { ..Ratio.from_polynomial(@polynomial), excluded: whole_of(@holes) }
  groups = @terms.chunks_by(term => term.factor)
  for at, group in groups {
    spec done = groups[..at].flat_map(each => each)

    invariant every x: Int {
      total.at(x).matches(with_holes(terms_at(done, x).plus(@polynomial.at(x)), @holes, x))
    }

    invariant every z: Point {
      total.is_defined_at(z) == (not whole_of(@holes).is_zero_at(z) and are_defined_at(done, z))
    }

    spec (before, earlier) = (total, groups[..at].flat_map(each => each))
    added = group_sum(group)
    total = total.add(added)
    prove every x: Int {
      total.at(x)
        .matches(with_holes(terms_at(earlier + group, x).plus(@polynomial.at(x)), @holes, x))
    } by {
      terms_are_joined(earlier, group, x)
      group_is_added(
        total.at(x),
        before.at(x),
        added.at(x),
        terms_at(earlier, x),
        terms_at(group, x),
        @polynomial.at(x),
        @holes,
        x,
      )
    }
  }

  total
}

// Splitting a ratio and adding the parts up again changes no value, and gains or loses no hole.
pub proof fn parts_sum_to_the_ratio(ratio: Ratio) {
  claim if ratio.partial_fractions() returns parts and parts.sum() returns total {
    (every x: Int { total.at(x).follows(ratio.at(x)) }) and every z: Point {
      ratio.bottom.is_zero_at(z) or total.is_defined_at(z) == ratio.is_defined_at(z)
    }
  }
}

// Adds terms that have the same factor, and only cancels once.
fn group_sum(terms: [Term]) -> Ratio {
  proved require terms.size > 0, every term in terms { term.factor == terms[0].factor }
  claim every x: Int { result.at(x).matches(terms_at(terms, x)) }
  claim every z: Point { result.is_defined_at(z) == are_defined_at(terms, z) }

  Gathered { top, divisor } = gather(terms)
  bottom = whole_of(terms[0].factor).pow(terms[0].power).scale(divisor)
  cancel(top, bottom, IntPolynomial.one())
}

// Some terms add up to `top / divisor`, over the power of their factor that the first of them has.
// That isn't in lowest terms, which would take a long gcd.
type Gathered { top: IntPolynomial, divisor: Integer }
  claim @divisor.value() > 0

// Adds the terms up by halves, since one at a time would take a pass over the sum for each.
fn gather(terms: [Term]) -> Gathered {
  proved require terms.size > 0, every term in terms { term.factor == terms[0].factor }
  decreases terms.size
  claim every x: Int { result.at(terms[0], x).matches(terms_at(terms, x)) }

  first = terms[0]
  if terms.size == 1 {
    proof sums.powers_of_one(first.power)
    return Gathered { top: whole_of(first.numerator), divisor: divisor_of(first.numerator) }
  }

  middle = terms.size / 2
  (high, low) = (gather(terms[..middle]), gather(terms[middle..]))
  common = gcd(high.divisor, low.divisor)
  (high_scale, low_scale) =
    (exact_quotient(low.divisor, common), exact_quotient(high.divisor, common))
  raised = low.top.times_power(whole_of(first.factor), first.power - terms[middle].power)
  both = Gathered {
    top: high.top.scale(high_scale).add_multiple(raised, low_scale),
    divisor: high.divisor.mul(high_scale),
  }

  prove every x: Int { both.at(first, x).matches(terms_at(terms, x)) } by {
    prove terms == terms[..middle] + terms[middle..]
    terms_are_joined(terms[..middle], terms[middle..], x)
    halves_are_gathered(
      both,
      high,
      low,
      first,
      terms[middle],
      high_scale.value(),
      low_scale.value(),
      x,
    )
    sums_match(
      both.at(first, x),
      high.at(first, x),
      terms_at(terms[..middle], x),
      low.at(terms[middle], x),
      terms_at(terms[middle..], x),
    )
  }

  both
}
