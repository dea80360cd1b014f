// Ratios as text, for people to read.
part of polyratio

// Writes the ratio in a variable of your choice, as in "s/(s^2 + 1), where s - 2 != 0".
pub fn Ratio.text_in(self, variable: Str) -> Text {
  holes = holes_text(@holes(), variable)
  if @bottom == IntPolynomial.one() { return @numerator().text_in(variable) + holes }

  // Without parentheses, 1/2x would read as x/2.
  is_bare = @bottom.is_constant() or is_one(@bottom.leading())
  below = if is_bare { grouped(@bottom, variable) } else { "({@denominator().text_in(variable)})" }
  "{grouped(@top, variable)}/{below}{holes}"
}

pub Ratio is Shown {
  fn text(self) -> Text { @text_in("x") }
}

fn holes_text(holes: Polynomial, variable: Str) -> Text {
  if holes.degree() > 0 { ", where {holes.text_in(variable)} != 0" } else { "" }
}

// Puts a polynomial in parentheses if it has several terms.
fn grouped(whole: IntPolynomial, variable: Str) -> Text {
  text = from_whole(whole).text_in(variable)
  if whole.coefficients.count(each => not each.is_zero()) > 1 { "({text})" } else { text }
}

pub Evaluation is Shown {
  fn text(self) -> Text {
    match self {
      :value(value) => "{value}"
      :hole(limit) => "a hole with limit {limit}"
      :pole(order) => "a pole of order {order}"
    }
  }
}
