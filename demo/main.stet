// A program that uses the package. It finds the gains at which a motor's position loop is stable,
// and then splits the loop's response to a step.
import polyratio { Fraction, Ratio }

fn main() {
  motor = Ratio.from_ints([1], [1, 3, 2, 0])
  Console.print("The motor is {motor.text_in("s")}")

  unity = Ratio.from_int(1)
  for gain in ["0.5", "5.999", "6"] {
    closed = motor.mul(Ratio.constant(Fraction.parse(gain))).feedback(unity)
    Console.print("A gain of {gain} is {if closed.is_stable() { "stable" } else { "not stable" }}")
  }

  // This controller's zero cancels the motor's pole at -2, and its gain makes a double pole.
  controller = Ratio.from_ints([1, 2], [4])
  closed = controller.mul(motor).feedback(unity)
  Console.print("With the controller {controller.text_in("s")}, the loop is {closed.text_in("s")}")
  for point in ["1", "-2", "-1/2"] {
    Console.print("At s = {point}: {closed.evaluate(Fraction.parse(point))}")
  }

  step = closed.without_holes().div(Ratio.variable())
  Console.print("Its step response is {step.partial_fractions().text_in("s")}")
  Console.print("That settles at {closed.limit_from_right(Fraction.from_int(0))}")
}
