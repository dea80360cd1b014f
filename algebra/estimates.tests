import ./samples { whole }

// Returns the row that's left once each of `others` has canceled one term.
fn eliminate_all(start: [Int], others: [[Int; 5]], bits: Size) -> Row {
  var row = Row.of(whole(start)).rounded(bits, 5)
  for at, other in others {
    row = row.eliminated(4 - at, Row.of(whole(other)).rounded(bits, 5), at % 2).rounded(bits, 1)
  }

  row
}

test "a rounded row never gives a sign that the exact one doesn't" (
  start: [Int; 5],
  others: [[Int; 5]; 3],
) {
  steps = others[..each(0..=3)]
  (exact, rounded) =
    (eliminate_all(start, steps, 1_000), eliminate_all(start, steps, each(1, 4, 40)))
  for power in 0..5 {
    expect exact.is_positive(power) is not none
    if rounded.is_positive(power) is some(answer) { expect exact.is_positive(power) == answer }
    if rounded.is_surely_zero(power) { expect exact.is_surely_zero(power) }
  }
}

test "more bits settle a close call, and zeros stay exact" {
  near = (1 << 40) + 1
  for (bits, expected) in [(8, none), (64, some(true))] {
    row = Row.of(whole([near - 1, 0, near])).rounded(bits, 1)
    next = row.eliminated(2, row.mirrored(2), 0)
    expect next.is_positive(0) == expected and next.is_surely_zero(1)
  }
}
