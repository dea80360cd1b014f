// Ratios as text, for people to read.
part of polyratio

// Writes the ratio in a variable of your choice, as in "s/(s^2 + 1), where s - 2 != 0".
pub fn Ratio.text_in(self, variable: Str) -> Text {
  holes = holes_text(@holes(), variable)
  if @bottom == IntPolynomial.one() { return @numerator().text_in(variable) + holes }

  // Without parentheses, 1/2x would read as x/2.
  is_bare = @bottom.is_constant() or is_one(@bottom.leading())
  below = if is_bare { grouped(@bottom, variable) } else { "({@denominator().text_in(variable)})" }
  "{grouped(@top, variable)}/{below}{holes}"
}

pub Ratio is Shown {
  fn text(self) -> Text { @text_in("x") }
}

fn holes_text(holes: Polynomial, variable: Str) -> Text {
  if holes.degree() > 0 { ", where {holes.text_in(variable)} != 0" } else { "" }
}

// Puts a polynomial in parentheses if it has several terms.
fn grouped(whole: IntPolynomial, variable: Str) -> Text {
  text = from_whole(whole).text_in(variable)
  if whole.coefficients.count(each => not each.is_zero()) > 1 { "({text})" } else { text }
}

pub Evaluation is Shown {
  fn text(self) -> Text {
    match self {
      :value(value) => "{value}"
      :hole(limit) => "a hole with limit {limit}"
      :pole(order) => "a pole of order {order}"
    }
  }
}

// Writes the term with whole coefficients, as in "3/(2(x - 1)^2)".
pub fn Term.text_in(self, variable: Str) -> Text {
  above = grouped(whole_of(@numerator), variable)
  exponent = if @power == 1 { "" } else { "^{@power}" }
  below = grouped(whole_of(@factor), variable) + exponent
  divisor = divisor_of(@numerator)
  if is_one(divisor) { "{above}/{below}" } else { "{above}/({divisor}{below})" }
}

pub Term is Shown {
  fn text(self) -> Text { @text_in("x") }
}

pub fn PartialFractions.text_in(self, variable: Str) -> Text {
  var text = if @polynomial.is_zero() and not @terms.is_empty() {
    ""
  } else {
    @polynomial.text_in(variable)
  }

  for term in @terms {
    is_negative = whole_of(term.numerator).leading().sign() < 0
    magnitude = if is_negative { Term { ..term, numerator: term.numerator.neg() } } else { term }
    polynomial.add_term(edit text, is_negative, magnitude.text_in(variable))
  }

  text + holes_text(@holes, variable)
}

pub PartialFractions is Shown {
  fn text(self) -> Text { @text_in("x") }
}
