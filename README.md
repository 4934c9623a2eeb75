# exactrandom
Draws exponential and normal random numbers exactly, so no tail is cut off. A sample is a sign, an integer part and an unfinished string of binary digits. It's made by von Neumann's and Karney's comparisons, from your random bits and with no logarithms. More digits are drawn only when you ask something that needs them, and it's rounded once, at the end.

Add it with `stet add DIR you/exactrandom`, where DIR is this folder.

```stet
import random
import you/exactrandom { Ratio, Scale, bits_from, exponential, normal }

fn main() {
  var bits = bits_from(random.new(2027))

  var x = normal(edit bits)
  Console.print("{x.is_above(edit bits, Ratio(2, 3))}")  // true
  Console.print("{x}")  // 0.1011…
  Console.print("{x.to_float(edit bits)}")  // 0.6906416352942183

  // A wait with a mean of 90 seconds, after a fixed 5.
  seconds = Scale(Ratio(90), offset: Ratio(5))
  var wait = exponential(edit bits).scaled(seconds)
  Console.print(wait.to_decimal(edit bits, 3))
}
```

demo/main.stet is a longer tour, which counts a rare event and recovers from running out of bits. Build it with `stet build demo/main.stet -o tmp/demo`.

## Samples
Each call that may draw digits takes `edit bits` first, and may fail with `OutOfBits`.

| Call | What it does |
|-|-|
| `exponential(edit bits)`, `normal(edit bits)` | Draw a `Sample`: with mean 1, or with mean 0 and standard deviation 1. |
| `x.scaled(scale)` | Turns it into a `Scaled`, which is exactly factor · x + offset. |
| `x.is_above(edit bits, ratio)` | Compares it with a threshold. False means that it's below. |
| `x.is_less_than(edit bits, edit y)` | Compares two `Sample`s, or two `Scaled`s of any scales. |
| `x.to_float(edit bits)`, `to_f32`, `to_int` | Round to nearest, or by a last argument of `:floor`, `:ceiling`, `:down` or `:up`. |
| `x.to_decimal(edit bits, places)` | Rounds in the same way to any number of places, as text. |
| `x.bounds()` | Gives the two ratios that it's now known to be between. |
| `x.digit(edit bits, index)`, `x.refine(edit bits, count)` | Give one binary digit, or draw until there are `count`. |
| `x.is_negative()`, `x.integer_part()`, `x.digit_count()`, `"{x}"` | Say what has been drawn. |

A `Scaled` has the same methods, except for the last two rows, which are on its `.sample`.

Thresholds and scales are exact, and of any size: `Ratio(1, 3)`, `Ratio.from_float(x)`, `Ratio.from_big(top, bottom)`, `Scale(factor, offset)`, `Scale.from_floats(factor, offset)` and `first.then(second)`.

A `Sample` takes two words, and only uses the heap beyond 56 significant bits or 127 digits. A `Scaled` adds a word for its scale. Neither can be copied, since the copies would go on to get different digits.

## Random bits
The samples are as good as your bits. `bits_from(random.new(seed))` is repeatable, but a seeded generator can't produce every string. `bits_of(bytes)` uses just those bytes. For a device, a file or the system's generator, write a `Source`:

```stet
import you/exactrandom { Source, bits_from, normal }

data SystemRandom {}

SystemRandom is Source {
  // An empty list would mean that it has run out. A failure here reaches the caller.
  fn next_bytes(edit self, _wanted: Size) -> List<u8> { Random.bytes(4096) }
}

fn main() {
  var bits = bits_from(SystemRandom {})
  Console.print(normal(edit bits).to_decimal(edit bits, 50))
  Console.print("That took {bits.used()} bits")
}
```

**After `OutOfBits`, call `bits.feed(more_bytes)` and repeat the same call.** You get the answer that you'd have had with all the bytes from the start. Don't start again on a new `Bits`: large samples take more bits, so giving up on unfinished draws thins the tails.

You can make other calls before you repeat it, and they bias nothing. An unfinished draw keeps its bits for the next draw of that curve, so other calls only get bits that nothing has looked at. The repeat goes on with the bits that they leave, so its answer may differ, but it's just as exact.

No call has a limit on its bits, since that would cut the tails too. So a source that's stuck on a pattern, and never ends, can keep a call running until memory runs out.

## Speed
bench/main.stet measured these on one core of an AMD EPYC, including the generator's time.

| | Exponential | Normal |
|-|-|-|
| Draw | 14 ns, 7.2 bits | 72 ns, 29 bits |
| Draw and round to an F64 | 22 ns, 60 bits | 85 ns, 82 bits |
| Draw, scale and round to an F64 | 155 ns, 61 bits | 155 ns, 77 bits |

`refine` draws a billion digits in under a second. Drawing n digits one at a time, as a comparison does while it's tied, takes time in proportion to n²: a third of a second for 300,000.

## What's proved
These are about calls that return. The indexes and sums that aren't proved are checked at run time.
- The step that adds digits to a sample keeps its sign, its integer part and its earlier digits, and uses up one bit for each new digit. It fails exactly when too few bits are held, and then leaves the sample as it was.
- Reading a given number of random bits fails exactly when it would go past the last one.
- `is_above`, and `is_less_than` on a `Scaled`, answer only when every continuation agrees. That's proved of the loops that compare. Making their ratios and scales, and the methods that call them, are only tested.

## What's only tested
- **The distributions.** The trials' chances are bracketed by trying every string of 32 bits. The samplers are compared bit for bit with a plain version, and a million draws with each curve. Rigged bits reach the far tails.
- **Rounding,** in every mode, and `is_less_than` on a `Sample`. Big-integer arithmetic confirms that every continuation agrees, and that one digit fewer wouldn't have done. That includes subnormals and overflow.
- That new digits are your bits, in order, and that running out and repeating a call changes no answer.
- That a sample takes two words.
