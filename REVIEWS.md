# Reviews

## 2027-01-09, at 241ede6
**No bug found.** There are six known gaps below, for the owner to decide on.

### What I tried
- README's four examples, from another project after `stet add`. They print what it says.
- 240,000 mixed calls, checked against exact fractions in Python. Scales and limits were at the edges of words and floats, and the bits had long stuck runs. Every refusal, comparison and rounding was right, no rounding or threshold drew a spare digit, and nothing panicked. Feeding a byte at a time changed no answer, and each list equaled its loop.
- The fit to the curve, against mpmath, for 600 ranges with 200,000 draws each. They included each side of where the sampler changes its method, limits out to 10^12 and negative factors. I also tried 300 million plain draws of each curve, and 100 ranges that kept running out, with other calls in between. All fit, and the costliest range took 106 bits a draw.
- Large sizes: ten million decimal places (2 s), a billion digits (0.6 s), limits and factors with 100,000 digits, 10,000 joined scales (1.5 s), and lists that overflow or underflow. A list of ten million exponentials took 6% more time than the loop, and the same memory.

### Gaps for the owner to decide on
README.md or NOTES.md allows each of these, but they could hurt a user. The worst is first.

1. **Two uses of one curve bias each other if the bits run out between them.** Any `normal` call counts as the repeat of an unfinished one, whatever scale it's then given.
   - I drew a height, as `normal(edit bits).scaled(Scale(Ratio(10), Ratio(170)))`, from a supply of 4 random bytes. If it ran out, I fed 400 more, drew noise as `normal(edit bits).scaled(Scale(Ratio(1, 100)))`, and then repeated the height.
   - Of 2,000,000 heights, 2,700 should be over 200, and 1,396 were. Of the noise, 2,250 were over three deviations, where 842 should be. With 8 bytes there were 2,174 such heights, and with 16 there were 2,643. With an exponential in between there was no bias (2,704).
   - NOTES.md's rule that two plain draws are the same if their curves are allows this, but rule 5 reads as if it couldn't happen. README.md said that other calls "bias nothing", and now gives the exception. Is a warning enough?
2. **Giving up on a draw thins the tail just as much.** Starting the height again on a new `Bits` gave 1,370 in place of 2,700. README.md warns of it.
3. **One generator that's passed twice gives the same samples, with no warning.** With `rng = random.new(2027)`, two calls of `bits_from(rng)` both began 0.6906416352942183, -0.5711702202277067. A helper that takes a generator and makes its own `Bits` would repeat itself on every call.
4. **A source that's stuck fills memory, and never fails.** One `normal` from a `Source` of endless zeros, as a broken device might give, had taken 2.5 GB when I stopped it after 2 s.
5. **A list that runs out differs from the loop in two ways.**
   - It strands what it has drawn. From 10,000 bytes, a list of 1,000 normals runs out with nearly all of them made, and then a list of 1 fails too. Someone with a fixed file of bits can't get those floats.
   - It doesn't finish a single draw, which is NOTES.md's open question. After `exponential` ran out on `bits_of([0xff])`, I fed 100 bytes from seed 2027. The loop gave 4.0863302044117775, and a list of one gave 0.08633020441177729. The ticket says that they're equal, but gap 1 shows the bias that this avoids.
6. **Two kinds of call are slow.** Reading a new sample's digits in order, with `digit` and no `refine`, takes 3.5 s for a million and 32 s for three million. A list of one exponential takes 40% longer than the loop, and a list of three takes 17% longer, where the ticket allows a tenth. At ten they're level.

### What's called proved
README.md said more than the claims do about the samplers, and now says which part is proved. In a scratch copy I made these four slips together, and all 302 claims were still proved. The tests caught each one.
- A range that spans zero never gives a negative sample.
- A narrow range's candidates come from only the lower half of their stretch.
- `normal` makes up its sign when the bits run out.
- A table lookup leaves some of the bits that it depended on for the next call.

## 2027-01-09, at 4d89443
**One bug: a long chain of exact scales takes minutes.** I found no wrong answer, panic or lost bit. There's also one more gap for the owner.

### Bugs
1. **Joining scales that are made from ratios takes minutes, where a second would do.** This compounds 5% a year, daily, for 50 years.

   ```stet
   var total = Scale(Ratio(1))
   for _ in 0..18_250 { total = total.then(Scale(Ratio(7301, 7300))) }
   var bits = bits_from(random.new(2027))
   Console.print("{normal(edit bits).scaled(total).to_float(edit bits)}")
   ```

   - **The right answer** is 8.412297097374228, in a few seconds at most. README.md says that scales are "exact, and of any size", and warns of no such cost. Python's `fractions` does the same 18,250 products, exactly and in lowest terms, in 0.8 s. The same loop with `Scale.from_floats(7301.0 / 7300.0)` takes 2.7 s, though its numbers are four times as long.
   - **What it did,** after `stet build`: it gave that answer in **140 s**. Ten years (3,650 steps) took 1.4 s and thirty (10,950) took 31 s, so the time grows nearly as the cube. Thirty years of `x = x.scaled(step)` took 32 s too.
   - The chain in test/large.stet is made from floats, so it doesn't show this.

### What I tried
I looked where the last review didn't, mostly from another project after `stet add`.
- One script of 30,000 rounds of mixed calls, with the same bytes from a generator, `bits_of`, a file, a pipe and four tasks at once. I also gave them from a source that returns 1 to 9 bytes, and half the time returns none or fails, even with `OutOfBits` or `BadRange`. Every answer and every `used()` was the same, as they were in a development build, in JavaScript and in Wasm.
- `stet release` of the package and of that project, and `stet prove deps`. All passed.
- Whether draws are independent: 10 million triples of exponentials, 10 million sets of four normals, and the low 12 bits of 30 million floats. All fit.
- Many ties: the least of 50 exponentials, and the least of 20 normals above 10^12, found by `is_less_than` and then rounded from a second `Bits`. Both fit their curves.
- Lists against the loop, for 13 kinds of draw at counts from 100 to 2^20 + 1, including subnormal and huge scales. The worst took 8% longer. Lists just over a power of two long, and up to a million short lists held at once, took no more memory.
- 1,280 supplies of 4,000 bytes that repeat one or two bytes, each through eight kinds of list until it ran out. Each ended in `OutOfBits` within 5 ms.
- A ratio with a million digits above and below, as a threshold, a limit and a scale. The slowest call was making the scale (9 s).

### A gap for the owner to decide on
1. **Repeating a line that draws and rounds biases the answer, with no warning.** README.md shows `normal(edit bits).to_decimal(edit bits, 50)`, and says to "repeat the same call" after `OutOfBits`. If it's the rounding that ran out, a user who repeats that whole line drops the unnamed sample and draws another. README.md warns about unfinished draws, but not about this.
   - I made 2,000,000 floats by `exponential(edit bits).to_float(edit bits)`, feeding 8 bytes and repeating the line whenever it ran out. About 1,824 should be over 7, and 1,161 were. About 1,999 should be under 0.001, and 1,622 were.
   - The bias fades as the feeds grow, and I couldn't see it with 4,096 bytes. Repeating `draw_floats` with a count of 1 had none at any size (1,799 and 1,976).
