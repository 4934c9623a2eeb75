import random
import ../exactrandom {
  Bits, Curve, Ratio, Scale, Scaled, Source, bits_from, bits_of, draw_floats, exponential, normal,
  normal_within, scaled_exponential_within,
}
import ./helpers/rigged { below_a_half, discard }
import ./helpers/sources { Recording, Spent }

type Call =
  | exponential
  | normal
  | within(i8, u8)
  | swap
  | refine(u8)
  | digit(u8)
  | above(i8)
  | less
  | int(Round)
  | decimal(u8)
  | float(Round)
  | f32(Round)
  | floats(Curve)

// Each call is made on a Scaled, or on the Sample inside it.
data Step { call: Call, is_scaled: Bool }

type Session<S: Source + Owned> { bits: Bits<S>, x: Scaled, y: Scaled }

fn scale() -> Scale { Scale(Ratio(-7, 3), offset: Ratio(1, 10)) }

fn Session.new(take bits: Bits<S>) -> Session<S> {
  Session { bits, x: below_a_half().scaled(scale()), y: below_a_half().scaled(scale()) }
}

fn Session.answer(edit self, step: Step) -> Text {
  match (step.call, step.is_scaled) {
    (:exponential, _) => @x.sample = exponential(edit @bits)
    (:normal, _) => @x.sample = normal(edit @bits)
    (:within(from, length), false) => {
      @x.sample = normal_within(edit @bits, Ratio(from, 30), Ratio(Int(from) + length + 1, 30))
    }
    (:within(from, length), true) => {
      lower = Int(from) - 400
      @x = scaled_exponential_within(
        edit @bits,
        scale(),
        Ratio(lower, 30),
        Ratio(lower + length + 1, 30),
      )
    }
    (:swap, _) => swap(edit @x, edit @y)
    (:refine(count), _) => @x.sample.refine(edit @bits, count)
    (:digit(index), _) => return "{@x.sample.digit(edit @bits, index)}"
    (:above(n), false) => return "{@x.sample.is_above(edit @bits, Ratio(n, 99))}"
    (:above(n), true) => return "{@x.is_above(edit @bits, Ratio(n, 99))}"
    (:less, false) => return "{@x.sample.is_less_than(edit @bits, edit @y.sample)}"
    (:less, true) => return "{@x.is_less_than(edit @bits, edit @y)}"
    (:int(mode), false) => return "{@x.sample.to_int(edit @bits, mode)}"
    (:int(mode), true) => return "{@x.to_int(edit @bits, mode)}"
    (:decimal(places), false) => return @x.sample.to_decimal(edit @bits, places)
    (:decimal(places), true) => return @x.to_decimal(edit @bits, places)
    (:float(mode), false) => return "{@x.sample.to_float(edit @bits, mode)}"
    (:float(mode), true) => return "{@x.to_float(edit @bits, mode)}"
    (:f32(mode), false) => return "{@x.sample.to_f32(edit @bits, mode)}"
    (:f32(mode), true) => return "{@x.to_f32(edit @bits, mode)}"
    (:floats(curve), false) => return "{draw_floats(edit @bits, curve, 2)}"
    (:floats(curve), true) => return "{draw_floats(edit @bits, curve, 2, scale(), below: Ratio(0))}"
  }

  "{@x.sample}"
}

test "bits that come a byte at a time, after each failure, give the same answers" (
  seed: Int,
  steps: List<Step>,
) {
  bytes = random.new(seed).bytes(300 * steps.size)
  var supplied = Session(bits_of(bytes)), starved = Session(bits_of([])), fed = 0
  for step in steps {
    expected = supplied.answer(step)
    loop {
      answer = starved.answer(step) catch exactrandom.OutOfBits(_) {
        starved.bits.feed([bytes[fed]])
        fed += 1
        continue
      }

      expect answer == expected
      break
    }

    expect "{starved.x.sample} {starved.y.sample}" == "{supplied.x.sample} {supplied.y.sample}"
    expect starved.bits.used() == supplied.bits.used()

    // It ran out only when it needed a bit that it didn't have.
    expect fed == supplied.bits.used().ceil_div(8)
  }
}

test "every call goes back to its source for as long as it needs bits" (
  seed: Int,
  steps: List<Step>,
) {
  bytes = random.new(seed).bytes(300 * steps.size)
  var supplied = Session(bits_of(bytes))
  var refilled = Session(bits_from(Recording { lists: bytes.map(byte => [byte]) }))
  for step in steps {
    expect refilled.answer(step) == supplied.answer(step)
    expect refilled.bits.used() == supplied.bits.used()
  }
}

fn Session.outcome(edit self, step: Step) -> Text {
  @answer(step) catch exactrandom.OutOfBits(e) { "{e}" }
}

fn Session.state(self) -> Text { "{@x.sample} {@y.sample} {@bits.used()}" }

test "every call reports a stuck source where it would have run out, and keeps just as much" (
  seed: Int,
  byte: u8,
  left: u8,
  step: Step,
  between: Step,
) {
  (run, rest) = (List.filled(4096, byte), random.new(seed).bytes(2000))
  var broken = Session(bits_from(Recording { lists: [run, rest] })), starved = Session(bits_of(run))
  discard(edit broken.bits, 8 * run.size - left)
  discard(edit starved.bits, 8 * run.size - left)

  (outcome, expected) = (broken.outcome(step), starved.outcome(step))
  expect broken.state() == starved.state()
  if expected != "the random bits have run out" {
    expect outcome == expected
    return
  }

  expect outcome.contains("is stuck")
  starved.bits.feed(rest)
  for later in [between, step] {
    expect broken.answer(later) == starved.answer(later) and broken.state() == starved.state()
  }
}

fn sign_of_normal(edit bits: Bits<Spent>) -> Bool fails exactrandom.OutOfBits {
  normal(edit bits).is_negative()
}

test "a caller that knows nothing of stuck sources can still make an OutOfBits, and list only it" {
  var bits = bits_from(Spent {})
  expect sign_of_normal(edit bits) fails exactrandom.OutOfBits { is_stuck: false }
}
