import random
import ../exactrandom { Ratio, bits_of, exponential }
import ./helpers/reference { Fraction, Line, any_bits, any_line, any_sample, without_last_digit }
import ./helpers/rigged { below_a_half }

// Whether each on the left is below each on the right, or none if that depends on which.
fn agreed_less(left: [Fraction], right: [Fraction]) -> Bool? {
  answers = left.flat_map(a => right.map(b => a.is_less(b)))
  if answers.all(answer => answer == answers[0]) { answers[0] } else { none }
}

// A threshold that's inside a sample's interval or at its end, or else near some other sample.
fn any_threshold(edit rng: random.Rng, line: Line, digits: Str) -> Fraction {
  rest = ["0", "1", "01"][rng.below(3)].repeat(rng.below(100)) + "1".repeat(rng.below(2))
  if rng.chance(0.8) { line.at(digits, rest) } else { line.at("{any_sample(edit rng)}", rest) }
}

fn expect_just_settled(answer: Bool, line: Line, threshold: Fraction, before: Str, after: Str) {
  expect after.starts_with(before.trim_suffix("…"))
  expect agreed_less([threshold], line.extremes(after)) == answer
  if after != before {
    expect agreed_less([threshold], line.extremes(without_last_digit(after))) is none
  }
}

test "a threshold is answered as soon as every continuation agrees" (seed: Int) {
  var rng = random.new(seed)
  var x = any_sample(edit rng), bits = any_bits(edit rng)
  before = "{x}"
  threshold = any_threshold(edit rng, Line {}, before)
  answer = x.is_above(edit bits, threshold.ratio())
  expect_just_settled(answer, Line {}, threshold, before, "{x}")
}

test "so is a scaled sample's threshold" (seed: Int) {
  var rng = random.new(seed)
  line = any_line(edit rng)
  var x = any_sample(edit rng).scaled(line.scale()), bits = any_bits(edit rng)
  before = "{x.sample}"
  threshold = any_threshold(edit rng, line, before)
  answer = x.is_above(edit bits, threshold.ratio())
  expect_just_settled(answer, line, threshold, before, "{x.sample}")
}

test "two samples are ordered as soon as every continuation agrees" (seed: Int) {
  var rng = random.new(seed)
  var x = any_sample(edit rng), y = any_sample(edit rng), bits = any_bits(edit rng)
  (x_before, y_before, line) = ("{x}", "{y}", Line {})
  answer = x.is_less_than(edit bits, edit y)
  expect agreed_less(line.extremes("{x}"), line.extremes("{y}")) == answer
  for (before, after, other) in [(x_before, "{x}", "{y}"), (y_before, "{y}", "{x}")] {
    expect after.starts_with(before.trim_suffix("…"))
    if after != before {
      expect agreed_less(line.extremes(without_last_digit(after)), line.extremes(other)) is none
    }
  }
}

test "two scaled samples are ordered as soon as every continuation agrees" (seed: Int) {
  var rng = random.new(seed)
  x_line = any_line(edit rng)
  y_line = if rng.chance(0.3) { x_line } else { any_line(edit rng) }
  var x = any_sample(edit rng).scaled(x_line.scale())
  var y = any_sample(edit rng).scaled(y_line.scale()), bits = any_bits(edit rng)
  (x_before, y_before) = ("{x.sample}", "{y.sample}")
  answer = x.is_less_than(edit bits, edit y)
  (x_after, y_after) = ("{x.sample}", "{y.sample}")
  expect agreed_less(x_line.extremes(x_after), y_line.extremes(y_after)) == answer

  // The last digit went to one of them, and it was open until then.
  is_open = (x_after != x_before
      and agreed_less(x_line.extremes(without_last_digit(x_after)), y_line.extremes(y_after))
        is none)
    or (y_after != y_before
      and agreed_less(x_line.extremes(x_after), y_line.extremes(without_last_digit(y_after)))
        is none)
  expect is_open or bits.used() == 0

  var no_bits = bits_of([])
  expect y.is_less_than(edit no_bits, edit x) != answer
}

test "a sample that follows one third for as long as the bits last gets no answer" {
  var bits = bits_of([u8(0b0_1_101010)] + List.filled(100, u8(0b1010_1010)))
  var x = exponential(edit bits)
  expect x.is_above(edit bits, Ratio(1, 3)) fails exactrandom.OutOfBits { is_stuck: false }
  bits.feed([0b1100_0000])
  expect x.is_above(edit bits, Ratio(1, 3)) and x.digit_count() == 809
}

test "two samples with the same digits for as long as the bits last get no answer" {
  var bits = bits_of([u8(0)] + List.filled(100, u8(0b1100_1111)))
  var x = below_a_half(), y = below_a_half()
  expect x.is_less_than(edit bits, edit y) fails exactrandom.OutOfBits { is_stuck: false }
  bits.feed([0b0100_0000])
  expect x.is_less_than(edit bits, edit y)
}
