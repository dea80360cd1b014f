// All the gains at which a loop is stable.
part of polyratio

// The gains strictly between the two ends.
pub data GainRange { low: End, high: End }

// The ranges are in rising order, and each is as wide as it can be. Two may share an end.
pub data StableGains { ranges: List<GainRange> }

// Returns every real gain whose verdict would be `:stable`.
pub fn Loop.stable_gains(self) -> StableGains {
  var ranges = List<GainRange>()
  critical = critical_gains(@bottom, @top)
  if critical.is_zero() { return StableGains { ranges } }

  // No critical gain is stable, and between two of them the verdict can't change. So one gain
  // decides for each gap.
  roots = real_roots(critical)
  for gap in 0..=roots.size {
    before = roots.get(gap - 1)
    after = roots.get(gap)
    inside = before?.high else after?.low else Fraction.from_int(0)
    if @verdict(inside) is :stable {
      low = if before is some(root) { end_at(root) } else { :minus_infinity }
      high = if after is some(root) { end_at(root) } else { :plus_infinity }
      ranges.push(GainRange { low, high })
    }
  }

  StableGains { ranges }
}

pub fn GainRange.contains(self, gain: Fraction) -> Bool {
  @low.compare(gain) < 0 and @high.compare(gain) > 0
}

pub fn StableGains.contains(self, gain: Fraction) -> Bool {
  @ranges.any(range => range.contains(gain))
}

pub GainRange is Shown {
  fn text(self) -> Text {
    match (@low is :minus_infinity, @high is :plus_infinity) {
      (true, true) => "every gain"
      (true, false) => "K < {@high}"
      (false, true) => "K > {@low}"
      (false, false) => "{@low} < K < {@high}"
    }
  }
}

pub StableGains is Shown {
  fn text(self) -> Text {
    if @ranges.is_empty() { "no gain" } else { @ranges.map(range => "{range}").join(" or ") }
  }
}
