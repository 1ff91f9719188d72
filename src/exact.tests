import ./model
import ./model_report

fn fraction(numerator: Int, denominator: Int) -> Fraction {
  Fraction { numerator: Integer.from_int(numerator), denominator: Integer.from_int(denominator) }
}

expect fraction(1, 6).add(fraction(1, 3)).reduced() == fraction(1, 2)
expect fraction(1, 6).sub(fraction(1, 2)).reduced() == fraction(-1, 3)
expect fraction(0, 7).reduced() == Fraction.zero()
expect fraction(-1, 2).over(fraction(3, 4))?.reduced() == fraction(-2, 3)
expect fraction(1, 2).over(Fraction.zero()) is none
expect lcm(Integer.from_int(4), Integer.from_int(6)) == Integer.from_int(12)

test "fractions that no float tells apart still compare correctly" {
  large = Int.max_value()
  expect fraction(large - 2, large - 1).compare(fraction(large - 1, large)) == -1
  expect fraction(large, large).compare(fraction(1, 1)) == 0
}

test "prints in lowest terms" {
  expect [fraction(14, 6), fraction(-6, 3), fraction(0, 5)].map(each => each.exact_text())
    == ["+7/3", "-2", "0"]
}

test "rounds halves away from zero, and never prints a signed zero" {
  numbers = [
    fraction(1, 8),
    fraction(-1, 8),
    fraction(-1, 201),
    fraction(1, 200),
    fraction(19999, 200),
  ]
  expect numbers.map(each => each.rounded_text()) == ["+0.13", "-0.13", "0.00", "+0.01", "+100.00"]
}

test "any fraction prints as the model prints it" (numerator: i32, denominator_less_one: u16) {
  denominator = Int(denominator_less_one) + 1
  expected = model.ratio(numerator, denominator)
  expect fraction(numerator, denominator).exact_text() == model_report.figure(expected, true)
  expect fraction(numerator, denominator).rounded_text() == model_report.figure(expected, false)
}
