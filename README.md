# exactrandom
This package draws exponential and normal random numbers exactly. It's for studying rare events, where floating-point arithmetic would cut off the tails. A sample starts with a few binary digits, made from your random bits. It draws more only when a comparison or a rounding needs them, and it's rounded once, at the end.

It's proved that every comparison and rounding is right, and that no bit is made up or used twice. That the samples follow their curve is only tested. The details are [below](#whats-proved).

## Draw and round a sample
Add the package with `stet add DIR you/exactrandom`, where DIR is this folder.

```stet
import random
import you/exactrandom { Ratio, Scale, bits_from, exponential, normal }

fn main() {
  var bits = bits_from(random.new(2027))

  var x = normal(edit bits)
  Console.print("{x.is_above(edit bits, Ratio(2, 3))}")  // true
  Console.print("{x}")  // 0.1011…
  Console.print("{x.to_float(edit bits)}")  // 0.6906416352942183

  // A wait with a mean of 90 seconds, after a fixed 5.
  seconds = Scale(Ratio(90), offset: Ratio(5))
  var wait = exponential(edit bits).scaled(seconds)
  Console.print(wait.to_decimal(edit bits, 3))
}
```

`normal` has mean 0 and standard deviation 1, and `exponential` has mean 1. Both give a `Sample`, and `scaled` turns that into a `Scaled`, which is exactly factor · x + offset. Neither can be copied, since the copies would go on to get different digits.

**Make one `Bits` for each generator.** `bits_from(rng)` copies the generator, so a second `bits_from(rng)` gives the same samples again. Pass one `Bits` around, or give each its own `random.stream(seed, n)`.

| Call | What it does |
|-|-|
| `x.to_float(edit bits)`, `to_f32`, `to_int` | They round to nearest, or by a last argument of `:floor`, `:ceiling`, `:down` or `:up`. |
| `x.to_decimal(edit bits, places)` | It rounds in the same way, to text. |
| `x.is_above(edit bits, ratio)` | It compares x with a threshold. False means that x is below. |
| `x.is_less_than(edit bits, edit y)` | It compares two `Sample`s, or two `Scaled`s of any scales. |
| `x.bounds()` | It gives the two ratios that x is now known to be between. |
| `x.digit(edit bits, index)`, `x.refine(edit bits, count)` | They give one binary digit, or draw until there are `count`. |
| `x.is_negative()`, `x.integer_part()`, `x.digit_count()`, `"{x}"` | They say what has been drawn. |

For a `Scaled`, the last two rows are on its `.sample`. Any call that takes `edit bits` may fail with `OutOfBits`. If your bits can end, read [Running out](#running-out), since the obvious recovery biases the results.

Thresholds and scales are exact, and may be of any size or sign. Make them with `Ratio(1, 3)`, `Ratio.from_float(x)`, `Ratio.from_big(top, bottom)`, `Scale(factor, offset)`, `Scale.from_floats(factor, offset)` or `first.then(second)`.

## Tails and intervals
To study a rare event, draw from just the range that you care about. The cost doesn't grow with the rarity.

```stet
import random
import you/exactrandom { Ratio, Scale, bits_from, normal_within, scaled_normal_within }

fn main() {
  var bits = bits_from(random.new(2027))

  // Only one normal number in 10^23 is above 10.
  var x = normal_within(edit bits, above: Ratio(10))
  Console.print(x.to_decimal(edit bits, 6))  // 10.034392

  // A rod of 100 mm, give or take 0.1, that came out between 98 and 99.
  millimeters = Scale(Ratio(1, 10), offset: Ratio(100))
  var rod = scaled_normal_within(edit bits, millimeters, above: Ratio(98), below: Ratio(99))
  Console.print(rod.to_decimal(edit bits, 3))  // 98.989
}
```

`exponential_within` and `scaled_exponential_within` work in the same way. Leave out `above` or `below` for an open end. With a scale, the limits are in the scaled units.

A range is refused with a `BadRange`, before any bit is taken, for the first of these reasons that applies.
- It's `:out_of_order` if the lower limit isn't below the upper.
- It has `:no_chance` if the curve never reaches it, as with an exponential below 0.
- It's `:too_far` if all of it is more than 10^12 from zero, in the curve's own units. The far limit may be of any size.

## A list of floats
`draw_floats` gives just what drawing and rounding one at a time would, from the same bits. Its `scale`, `above`, `below` and `mode` are optional, and with no limit each float comes from a plain draw.

```stet
import random
import you/exactrandom { Ratio, Scale, bits_from, draw_floats }

fn main() {
  var bits = bits_from(random.new(2027))

  noise = draw_floats(edit bits, :normal, 1000)
  Console.print("{noise[..2]}")  // [0.6906416352942183, -0.5711702202277067]

  // Waits with a mean of 90 seconds after a fixed 5, given that they're over 10 minutes.
  seconds = Scale(Ratio(90), offset: Ratio(5))
  waits = draw_floats(edit bits, :exponential, 1000, seconds, above: Ratio(600), mode: :ceiling)
  Console.print("{waits.sum() / 1000.0}")
}
```

You get the whole list or a failure. A bad range is refused even if the count is 0. A float may land on a limit or just past it, since it's rounded.

## Random bits
The samples are only as good as your bits. A seeded generator is repeatable, but can't produce every string of bits. `bits_of(bytes)` uses just those bytes. For a device, a file or the system's generator, write a `Source`.

```stet
import you/exactrandom { Source, bits_from, normal }

data SystemRandom {}

SystemRandom is Source {
  // An empty list would mean that it has run out. A failure here reaches the caller.
  fn next_bytes(edit self, _wanted: Size) -> List<u8> { Random.bytes(4096) }
}

fn main() {
  var bits = bits_from(SystemRandom {})
  var x = normal(edit bits)
  Console.print(x.to_decimal(edit bits, 50))
  Console.print("That took {bits.used()} bits")
}
```

## Running out
**After `OutOfBits`, call `bits.feed(more_bytes)` and repeat just the call that ran out, on the same sample.** You get the answer that you'd have had with all the bytes from the start. So a draw and its rounding each need their own recovery.

```stet
import random
import you/exactrandom { Bits, NoSource, OutOfBits, Sample, bits_of, exponential }

fn next_sample(edit bits: Bits<NoSource>, edit rng: random.Rng) -> Sample {
  loop {
    return exponential(edit bits) catch OutOfBits(_) {
      bits.feed(rng.bytes(8))
      continue
    }
  }
}

fn next_float(edit bits: Bits<NoSource>, edit rng: random.Rng) -> F64 {
  // The draw is outside the loop, so a rounding that runs out is repeated on the same sample.
  var x = next_sample(edit bits, edit rng)
  loop {
    return x.to_float(edit bits) catch OutOfBits(_) {
      bits.feed(rng.bytes(8))
      continue
    }
  }
}

fn main() {
  var rng = random.new(1), bits = bits_of([])
  waits = List.filled_by(2_000_000, _ => next_float(edit bits, edit rng))
  Console.print("{waits.count(wait => wait > 7.0)} are over 7")  // 1799 are over 7
}
```

**Dropping a sample whose rounding or comparison ran out biases the results,** and the package can't tell that you've done it. If you draw and round on one line, and repeat the line, the count above falls by a third. Don't start again on a new `Bits` either, since large samples take more bits, and giving up on them thins the tails.

Other calls may come before the repeat, and they bias nothing unless they're the same draw. They take some of the new bits, so the repeat's answer may differ, but it's just as exact.

**Every `normal` call is the same draw, however you then scale it,** and so is every `exponential`. If one runs out and you draw from that curve for another purpose, that's taken for the repeat, and both are biased. To keep two purposes apart, give each its scale as you draw.

```stet
import random
import you/exactrandom {
  Bits, NoSource, OutOfBits, Ratio, Scale, Scaled, bits_of, scaled_normal_within,
}

fn draw_height(edit bits: Bits<NoSource>) -> Scaled {
  scaled_normal_within(edit bits, Scale(Ratio(10), offset: Ratio(170)))
}

fn draw_noise(edit bits: Bits<NoSource>) -> Scaled {
  scaled_normal_within(edit bits, Scale(Ratio(1, 100)))
}

fn main() {
  var rng = random.new(2027), bits = bits_of([0xff])
  var height = draw_height(edit bits) catch OutOfBits(_) {
    bits.feed(rng.bytes(400))

    // This has another scale, so it leaves the height's bits for the repeat.
    var noise = draw_noise(edit bits)
    Console.print(noise.to_decimal(edit bits, 4))  // -0.0038
    draw_height(edit bits)
  }

  Console.print(height.to_decimal(edit bits, 1))  // 182.2
}
```

Two such draws are the same if their curves, scales and limits have the same values. If two purposes share those, repeat the one that ran out first, or give each its own `Bits`.

Two lists are the same if their counts and modes match as well. A list that runs out keeps its floats for its repeat, and asking for fewer doesn't get them. Unlike your own loop, a list never finishes a single draw that ran out, and a single draw never finishes a list's. Any number of draws and lists may be unfinished, and a `Bits` holds on to each until you finish it.

## A stuck source
If the last 4,096 bytes from your `Source` are all the same, a call that needs more doesn't ask it again. The call fails as if the bits had run out, but `is_stuck` is true. Bytes from `bits_of` and `feed` never count, and don't interrupt the count.

```stet
import you/exactrandom { OutOfBits, Source, bits_from, normal }

data BrokenDevice {}

BrokenDevice is Source {
  fn next_bytes(edit self, wanted: Size) -> List<u8> { List.filled(wanted, u8(0)) }
}

fn main() {
  var bits = bits_from(BrokenDevice {})
  _ = normal(edit bits) catch OutOfBits(e) {
    Console.print("{e.is_stuck}")  // true
    Console.print("{e}")  // the source of random bits is stuck, and keeps giving the same byte
  }
}
```

The count then starts again, so a repeat reads on and no tail is cut off. A loop that repeats calls should therefore look at `is_stuck`, or it may never end. To match any `OutOfBits`, write `OutOfBits(_)`, since Stet refuses the pattern `OutOfBits {}`.

**A source that's stuck on a longer pattern isn't noticed.** No call has a limit on its bits, since that would cut the tails. So such a source can keep a call running until memory runs out.

## Speed and memory
bench/main.stet measured these on one core of an AMD EPYC, including the generator's time.

| | Exponential | Normal |
|-|-|-|
| Draw | 14 ns, 7.2 bits | 72 ns, 29 bits |
| Draw and round to an F64 | 22 ns, 60 bits | 85 ns, 82 bits |
| Draw, scale and round to an F64 | 155 ns, 61 bits | 155 ns, 77 bits |
| Draw above 10 | 120 ns, 7.2 bits | 260 ns, 20 bits |

The costliest ranges that we've found take about 110 bits. A list is about as quick as your own loop, apart from 15 ns for the call.

A `Sample` takes two words, and a `Scaled` three. They use the heap beyond 56 significant bits or 127 digits, which a very narrow or distant range needs, and so can rounding a `Scaled` to an F64.

Three things take time in proportion to the square of their length.
- A chain of scales does, since each join works on all the digits so far. A factor of 7301/7300 compounds 18,250 times in under a second.
- Drawing digits one at a time does, as in a tied comparison, and 300,000 take a third of a second. To read many with `digit`, call `refine` first.
- So does a very long draw that's fed a byte at a time, since it starts over for each. Zeros or ones are reported as stuck within half a second even then. But a few other bytes keep a draw from a range tied, as 129 does an exponential between 0 and 1/3. That's reported in 1.3 seconds, and would take many minutes if they came one at a time.

## What's proved
The proofs cover how your bits are shared among calls, and what's done with a sample once it's drawn. **The samplers, which turn bits into a new sample, are mostly only tested.** The proofs don't rule out a panic or an endless run. They assume what's proved of Stet's `big` and std, and use `random.Rng` or a stand-in as the `Source`. A *continuation* is any fraction that has a sample's sign and begins with its digits.

- **Digits never change, and new ones are your bits, in order,** even if a call fails. So no answer is contradicted later. `bounds`, `digit`, `is_negative` and `integer_part` are right about the digits, and `refine` and `digit` fail only if too few bits are left.
- **Every continuation agrees with a comparison or a rounding,** in every mode. That includes subnormals, signed zeros, overflow and `TooLarge`. A comparison fails only if every bit is taken and it's still open.
- **A `Bits` makes up no bit, loses none and gives none twice.** A draw or a list that runs out keeps its bits, and only its repeat gets them.
- **A sample from a range lies inside it,** and so do its bounds. A range is refused for just the three reasons above, and your `Bits` is then unchanged. The sampler picks a stretch that covers the range, and its check of your limits rejects nothing that's inside them.
- **A list is whole, and each float is one sample, rounded once,** from its own run of the bits. With limits, that sample is between them.
- **The one step that asks a `Source` for bytes doesn't ask a stuck one.** It counts just what the source gives, and starts again after a report. `feed` leaves the count alone.
- **A `Ratio` or a `Scale` has exactly the value that you gave,** and scales apply in your order. One is refused only for a zero denominator, a zero factor, an infinity or a NaN.

Some rules are instead checked on every call, and panic if they're broken. A common factor has to divide exactly, a number's count of twos has to divide it too, and a repeated draw has to use all the bits that it kept. Any index or sum that isn't proved is checked as well.

## What's only tested
- **Samples follow their curve,** and cover the whole of a range, on both sides of zero. The samplers are compared bit for bit with plain versions, and millions of draws with the curves. Rigged bits reach the far tails.
- **A call depends on just the bits that it takes.** So running out and repeating changes no answer, and the calls in between get fair bits.
- **A draw, a rounding or a list comes at all.** The proofs would let them run out every time, and would let any call fail without asking its `Source`.
- **No spare bits are taken.** A comparison or a rounding draws no digit more than it needs, and a list equals the loop's, bit for bit. A draw from a range takes under 300 bits on average.
- **Every kind of call reports a stuck source,** and its repeat reads on. No other source is called stuck, and no other code touches the count.
- **Ratios and scales are in their lowest terms,** which makes two ways of writing a range the same draw.

Tests also cover this page's examples, what `used()` counts, how numbers print, a sample's size, how far ahead a `Source` is read, and the time that large inputs take.

## Where things are
The calls are in exactrandom.stet and its parts, which sit beside it. The samplers and the arithmetic are in core/. demo/main.stet is a longer tour, and bench/ has the benchmarks.

Each claim is on the function or type that it's about, and the longer proofs are in core/proofs/. proved.stet says what the claims mean for a caller, and proofs/ holds searches that Stet has saved. `stet prove` checks them all.

Tests of one module sit beside it, and tests of the whole package are in tests/. Scripts that need a built program are in test/. `stet test --scripts` runs them all, and AGENTS.md says where a new one goes.
