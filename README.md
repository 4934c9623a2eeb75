# exactrandom
Draws exponential and normal random numbers exactly, so no tail is cut off. A sample is a sign, an integer part and an unfinished string of binary digits. It's made by von Neumann's and Karney's comparisons, from your random bits and with no logarithms. More digits are drawn only when you ask something that needs them, and it's rounded once, at the end.

Add it with `stet add DIR you/exactrandom`, where DIR is this folder.

```stet
import random
import you/exactrandom { Ratio, Scale, bits_from, exponential, normal }

fn main() {
  var bits = bits_from(random.new(2027))

  var x = normal(edit bits)
  Console.print("{x.is_above(edit bits, Ratio(2, 3))}")  // true
  Console.print("{x}")  // 0.1011…
  Console.print("{x.to_float(edit bits)}")  // 0.6906416352942183

  // A wait with a mean of 90 seconds, after a fixed 5.
  seconds = Scale(Ratio(90), offset: Ratio(5))
  var wait = exponential(edit bits).scaled(seconds)
  Console.print(wait.to_decimal(edit bits, 3))
}
```

demo/main.stet is a longer tour, which counts one rare event, draws another directly, and recovers from running out of bits. Build it with `stet build demo/main.stet -o tmp/demo`.

## Samples
Each call that may draw digits takes `edit bits` first, and may fail with `OutOfBits`.

| Call | What it does |
|-|-|
| `exponential(edit bits)`, `normal(edit bits)` | Draw a `Sample`: with mean 1, or with mean 0 and standard deviation 1. |
| `exponential_within`, `normal_within` | Draw one from a tail or an interval, as shown below. |
| `x.scaled(scale)` | Turns it into a `Scaled`, which is exactly factor · x + offset. |
| `x.is_above(edit bits, ratio)` | Compares it with a threshold. False means that it's below. |
| `x.is_less_than(edit bits, edit y)` | Compares two `Sample`s, or two `Scaled`s of any scales. |
| `x.to_float(edit bits)`, `to_f32`, `to_int` | Round to nearest, or by a last argument of `:floor`, `:ceiling`, `:down` or `:up`. |
| `x.to_decimal(edit bits, places)` | Rounds in the same way to any number of places, as text. |
| `x.bounds()` | Gives the two ratios that it's now known to be between. |
| `x.digit(edit bits, index)`, `x.refine(edit bits, count)` | Give one binary digit, or draw until there are `count`. |
| `x.is_negative()`, `x.integer_part()`, `x.digit_count()`, `"{x}"` | Say what has been drawn. |

A `Scaled` has the same methods, except for the last two rows, which are on its `.sample`.

Thresholds and scales are exact, and of any size: `Ratio(1, 3)`, `Ratio.from_float(x)`, `Ratio.from_big(top, bottom)`, `Scale(factor, offset)`, `Scale.from_floats(factor, offset)` and `first.then(second)`.

A `Sample` takes two words, and only uses the heap beyond 56 significant bits or 127 digits. A `Scaled` adds a word for its scale, and rounding one to an F64 can pass that limit: about one time in eight for a factor of 100/3. Neither can be copied, since the copies would go on to get different digits.

## Tails and intervals
To study a rare event, draw from just the range that you care about. The sample follows the curve exactly, given that it's between your limits.

```stet
import random
import you/exactrandom { Ratio, Scale, bits_from, normal_within, scaled_normal_within }

fn main() {
  var bits = bits_from(random.new(2027))

  // Only one normal number in 10^23 is above 10.
  var x = normal_within(edit bits, above: Ratio(10))
  Console.print(x.to_decimal(edit bits, 6))  // 10.034392

  // A rod of 100 mm, give or take 0.1, that came out between 98 and 99.
  millimeters = Scale(Ratio(1, 10), offset: Ratio(100))
  var rod = scaled_normal_within(edit bits, millimeters, above: Ratio(98), below: Ratio(99))
  Console.print(rod.to_decimal(edit bits, 3))  // 98.989
}
```

That draw above 10 takes 260 ns and 20 random bits on average, so a million take a quarter of a second. The cost doesn't grow with the rarity. The costliest ranges that we've found, such as a normal between 0.99 and 2, take about 110 bits.

`exponential_within` and `scaled_exponential_within` work in the same way. Leave out `above` or `below` for an open end. A range may be negative, span zero or be as narrow as you like. With a scale, whose factor may be negative, the limits are in the scaled units.

The result is an ordinary `Sample` or `Scaled`. Its bounds are already within the range, so comparing it with either limit takes no bits. One from a very narrow or distant range has enough digits to need the heap.

A range is refused with a `BadRange`, before any bit is taken, for the first of these that applies.

| `BadRange` | When |
|-|-|
| `:out_of_order` | The lower limit isn't below the upper. |
| `:no_chance` | The curve has no chance of any of it, as with an exponential below 0. |
| `:too_far` | All of it is more than 10^12 from zero, in the curve's own units. The far limit may be of any size. |

## A list of floats
For a histogram or a model's inputs, ask `draw_floats` for a curve, which is `:normal` or `:exponential`, and a count.

```stet
import random
import you/exactrandom { Ratio, Scale, bits_from, draw_floats }

fn main() {
  var bits = bits_from(random.new(2027))

  noise = draw_floats(edit bits, :normal, 1000)
  Console.print("{noise[..2]}")  // [0.6906416352942183, -0.5711702202277067]

  // Waits with a mean of 90 seconds after a fixed 5, given that they're over 10 minutes.
  seconds = Scale(Ratio(90), offset: Ratio(5))
  waits = draw_floats(edit bits, :exponential, 1000, seconds, above: Ratio(600), mode: :ceiling)
  Console.print("{waits.sum() / 1000.0}")
}
```

`scale`, `above`, `below` and `mode` are optional, and mean what they do for one sample. The list is just what you'd get by drawing a sample, calling `to_float` and then drawing the next, and it uses the same bits. With no limit, each is a plain draw. A float may land on a limit or just past it, since it's rounded.

You get the whole list or a failure. A bad range is refused even if the count is 0. If the bits run out, the `Bits` keeps what the list has drawn, and you can repeat the call as shown below.

## Random bits
The samples are as good as your bits. `bits_from(random.new(seed))` is repeatable, but a seeded generator can't produce every string. `bits_of(bytes)` uses just those bytes. For a device, a file or the system's generator, write a `Source`:

```stet
import you/exactrandom { Source, bits_from, normal }

data SystemRandom {}

SystemRandom is Source {
  // An empty list would mean that it has run out. A failure here reaches the caller.
  fn next_bytes(edit self, _wanted: Size) -> List<u8> { Random.bytes(4096) }
}

fn main() {
  var bits = bits_from(SystemRandom {})
  var x = normal(edit bits)
  Console.print(x.to_decimal(edit bits, 50))
  Console.print("That took {bits.used()} bits")
}
```

**Make one `Bits` for each generator.** `bits_from(rng)` copies a generator that you go on using, so a second `bits_from(rng)` gives the same samples again. Pass one `Bits` around, or give each its own `random.stream(seed, n)`.

## Running out
**After `OutOfBits`, call `bits.feed(more_bytes)` and repeat just the call that ran out, on the same sample.** You get the answer that you'd have had with all the bytes from the start. So a draw and its rounding each need their own recovery:

```stet
import random
import you/exactrandom { Bits, NoSource, OutOfBits, Sample, bits_of, exponential }

fn next_sample(edit bits: Bits<NoSource>, edit rng: random.Rng) -> Sample {
  loop {
    return exponential(edit bits) catch OutOfBits(_) {
      bits.feed(rng.bytes(8))
      continue
    }
  }
}

fn next_float(edit bits: Bits<NoSource>, edit rng: random.Rng) -> F64 {
  // The draw is outside the loop, so a rounding that runs out is repeated on the same sample.
  var x = next_sample(edit bits, edit rng)
  loop {
    return x.to_float(edit bits) catch OutOfBits(_) {
      bits.feed(rng.bytes(8))
      continue
    }
  }
}

fn main() {
  var rng = random.new(1), bits = bits_of([])
  waits = List.filled_by(2_000_000, _ => next_float(edit bits, edit rng))
  Console.print("{waits.count(wait => wait > 7.0)} are over 7")  // 1799 are over 7
}
```

**Dropping a sample whose rounding or comparison ran out biases the results,** and the package can't tell that you've done it. That's what happens if you draw and round on one line, and repeat the line: the count above falls by a third. Don't start again on a new `Bits` either. Large samples take more bits, so giving up on unfinished draws thins the tails.

You can make other calls before you repeat it, and they bias nothing unless they're the same draw. An unfinished draw keeps its bits for the next of the same draw, so other calls only get bits that nothing has looked at. The repeat goes on with the bits that they leave, so its answer may differ, but it's just as exact.

**Every `normal` call is the same draw, however you then scale it,** and so is every `exponential`. The package can't tell your purposes apart, so if one runs out and you draw from that curve for another purpose, that's taken for the repeat, and both are biased. To keep two purposes apart, give each its scale as you draw, with `scaled_normal_within` or `scaled_exponential_within` and no limits:

```stet
import random
import you/exactrandom {
  Bits, NoSource, OutOfBits, Ratio, Scale, Scaled, bits_of, scaled_normal_within,
}

fn draw_height(edit bits: Bits<NoSource>) -> Scaled {
  scaled_normal_within(edit bits, Scale(Ratio(10), offset: Ratio(170)))
}

fn draw_noise(edit bits: Bits<NoSource>) -> Scaled {
  scaled_normal_within(edit bits, Scale(Ratio(1, 100)))
}

fn main() {
  var rng = random.new(2027), bits = bits_of([0xff])
  var height = draw_height(edit bits) catch OutOfBits(_) {
    bits.feed(rng.bytes(400))

    // This has another scale, so it leaves the height's bits for the repeat.
    var noise = draw_noise(edit bits)
    Console.print(noise.to_decimal(edit bits, 4))  // -0.0038
    draw_height(edit bits)
  }

  Console.print(height.to_decimal(edit bits, 1))  // 182.2
}
```

Two purposes that have the same scale are still the same draw. Repeat the one that ran out first, or give each its own `Bits`.

For a range, the same draw is one with the same curve, scale and limits, however those ratios are written. Any number of ranges may be unfinished at once, alongside the plain draws. A `Bits` holds on to each until you finish it.

So it is for a list, which is the same if its curve, count, scale, limits and mode are. An unfinished list keeps its floats too, and asking for fewer doesn't get them. Unlike your own loop, a list never finishes a single draw that ran out, since that would bias both. Nor does a single draw finish a list's.

## A stuck source
If the last 4,096 bytes that your `Source` gave are all the same byte, a call that needs more doesn't ask it again. It fails with an `OutOfBits` whose `is_stuck` is true, and keeps just what it would if the bits had run out.

```stet
import you/exactrandom { OutOfBits, Source, bits_from, normal }

data BrokenDevice {}

BrokenDevice is Source {
  fn next_bytes(edit self, wanted: Size) -> List<u8> { List.filled(wanted, u8(0)) }
}

fn main() {
  var bits = bits_from(BrokenDevice {})
  _ = normal(edit bits) catch OutOfBits(e) {
    Console.print("{e.is_stuck}")  // true
    Console.print("{e}")  // the source of random bits is stuck, and keeps giving the same byte
  }
}
```

The count then starts again, so repeating the call reads on, and no tail is cut off. A loop that repeats calls from a `Source` should therefore look at `is_stuck`, or it may never end. Bytes from `bits_of` and `feed` never count, and don't interrupt the count.

**A source that's stuck on a longer pattern isn't noticed.** No call has a limit on its bits, since that would cut the tails too. So such a source can keep a call running until memory runs out.

To match any `OutOfBits`, write `OutOfBits(_)` or `OutOfBits { .. }`. Stet refuses the pattern `OutOfBits {}`, since it leaves out the field.

## Speed
bench/main.stet measured these on one core of an AMD EPYC, including the generator's time.

| | Exponential | Normal |
|-|-|-|
| Draw | 14 ns, 7.2 bits | 72 ns, 29 bits |
| Draw and round to an F64 | 22 ns, 60 bits | 85 ns, 82 bits |
| Draw, scale and round to an F64 | 155 ns, 61 bits | 155 ns, 77 bits |
| Draw above 10 | 120 ns, 7.2 bits | 260 ns, 20 bits |
| Draw above 10^12 | | 470 ns, 28 bits |
| Make a limit from a float, and draw above it | | 530 ns, 37 bits |

Ten million normals from `draw_floats` take 0.9 seconds and 80 MB, as they do from a loop. bench/lists.stet compares the two: the call is within 5% of the loop, and a fifth to a third quicker with limits. Each call also costs about 15 ns, which only shows in a list of a few floats.

Joining a short scale to a long one takes time in proportion to the long one's digits, on either side. So a factor of 7301/7300 compounds 18,250 times in half a second, or in 0.7 with an offset at each step.

`refine` draws a billion digits in under a second. Drawing n digits one at a time, as a comparison does while it's tied, takes time in proportion to n²: a third of a second for 300,000. So to read many with `digit`, call `refine` first. A draw starts over each time that it runs out, so one that's rigged to be very long, and is fed a byte at a time, is quadratic too. Zeros or ones are reported as stuck within half a second even then. But a few other bytes keep a draw from a range tied, as 129 does an exponential between 0 and 1/3. That's reported in 1.3 seconds, and would take many minutes if they came one at a time.

## What's proved
The proofs cover how your bits are shared among calls, and what's done with a sample once it's drawn, including the fast paths. **The samplers, which turn bits into a new sample, are mostly only tested.** So it isn't proved that samples follow their curve, or that a draw depends on just the bits that it takes.

The claims are about calls that return or fail, and don't rule out a panic or an endless run. They assume what's proved of Stet's `big` and std, and are proved with `random.Rng` or a stand-in as the `Source`. A *continuation* is any fraction that has the sample's sign and begins with its digits.

- **Digits stay, and new ones are your bits.** Each call on a sample keeps its sign, its integer part and its digits, even if it fails. Each bit that it takes becomes the sample's next digit, in order, or in `is_less_than` the next digit of one of the two. It adds no other digits. `refine` and `digit` fail only if too few bits are left.
- **No bit is made up, lost or given to two calls.** That's proved of the `Bits` itself. It holds just the bytes from `bits_of`, `feed` and your `Source`, in the order that they came. Calls take bits from the front, and each bit is taken once.
- **A stuck source isn't asked again.** That's proved of the one step that asks a `Source` for bytes. It counts just what the source gives, and `feed` leaves the count alone. If the last 4,096 are the same, it fails as stuck, leaves the source as it was and starts the count again. That no other code touches the count is only tested. What's said here of a call that fails or runs out covers this failure too, so it loses no bit.
- **A draw that runs out keeps its bits to itself.** It keeps all that were left, and only the next of the same draw gets them, whether it's plain or from a range. That call runs the sampler on those bits, and then on new ones.
- **A sample from a range lies inside it.** So do its bounds, and every continuation is strictly between your limits, once it's scaled.
- **A range is refused for just the three reasons above,** with the first that applies, and your `Bits` is then unchanged.
- **Nothing is trimmed from a range.** Only two steps of this are proved. The sampler picks a stretch that covers all of the range that the curve has a chance of, and its check of your limits never rejects a number that's inside them. That it then draws from the whole stretch, and on both sides of zero, is only tested.
- **Every continuation agrees with a comparison.** That's `is_above` and `is_less_than`, on a `Sample` or a `Scaled`. One fails only if every bit is taken and the intervals still overlap.
- **Every continuation rounds to the answer.** That's `to_int`, `to_decimal`, `to_float` and `to_f32`, in every mode, and includes the decimal's text, subnormals, signed zeros and overflow. No other integer or float would meet the claim, and `TooLarge` means that no continuation rounds to an Int.
- **A list is whole, and each float is one sample, rounded once.** It has `count` floats, and the bits that it took divide into a run for each, in order, with none left over. Each run is one draw and then more of that sample's digits, and every continuation rounds to the float. With limits, the float is the rounding of a number between them. A list is refused just when its range would be, and otherwise a count of 0 succeeds and takes no bits.
- **A list that runs out keeps its bits to itself.** The repeat makes its list from those bits, and then from new ones. No other list or single draw takes or changes them, and a list leaves theirs alone.
- **An answer is never contradicted later,** since more digits only rule continuations out. `bounds`, `digit`, `is_negative` and `integer_part` are right about the digits too.
- **The answer is about the numbers that you gave.** A `Ratio` or a `Scale` has exactly the value of its integers, floats or ratios, and is refused only for a zero denominator, a zero factor, an infinity or a NaN. `scaled` and `then` apply scales in your order.

proved.stet says what the claims' words mean for a caller, and `stet prove --list-claims` lists them all.

## What's checked at run time
Each of these panics if it's broken.
- That a common factor divides exactly, whenever big integers are put in their lowest terms. `big`'s gcd isn't proved, and nor is its count of a number's twos.
- That a repeated draw uses all the bits that it had kept.
- The indexes, sums and ranges that aren't proved.

## What's only tested
- **The distributions.** The trials' chances are bracketed by trying every string of 32 bits. The samplers are compared bit for bit with a plain version, their tables with their steps, and a million draws with each curve. Rigged bits reach the far tails. Draws from ranges are compared with their curves in 32 bins, for ranges that are open, span zero, start near 10^12 or are under 2^-1100 long.
- **That a call depends on just the bits that it takes.** The samplers look ahead for speed, and the claims would let one use a bit that it leaves for the next call, or make one up when it should run out. Each call is tried with its bits fed a byte at a time, and has to give the same answer.
- **That a draw from a range takes under 300 bits on average.** That's tried on generated ranges, and on each side of where the sampler changes its method.
- **That a list equals the loop's, bit for bit.** Its claims would let it draw spare digits. It's compared with the loop on generated scales and limits, and on lists of 100,000 for each curve and mode, with and without a scale and limits.
- **That a draw, a rounding or a list comes at all.** Their claims would let them run out of bits every time, and would let any call fail without asking its `Source` for more.
- **That a comparison or a rounding draws no digit more than it needs.** Big-integer arithmetic confirms that one fewer wouldn't have done, even for a `TooLarge`.
- **That running out and repeating a call changes no answer,** and that the calls in between get fair bits. That's tried on every pair of bytes, and against plain models of mixed calls, with lists among them.
- **That every kind of call passes on the report of a stuck source,** that its repeat reads on, and that no other source is called stuck.
- That ratios and scales are in their lowest terms, which is what makes two ways of writing a range the same draw or list. Generated chains of scales are joined in any order, and compared with plain fractions.
- What `used()` counts, how samples and ratios print, and a decimal's leading zeros and unsigned zero.
- That an unscaled sample takes two words, even if it's from an everyday range or has been rounded to a float.
- That this page's examples print what they say, that its recovery gives the floats that the same bytes would all at once, and that its two purposes keep their tails.
- How far ahead a `Source` is read, and that calls stay quick on millions of digits or bytes, with 200,000 ranges or 100,000 lists unfinished, on a long list that keeps running out, on a stuck source, or on a chain of 18,250 scales.
