# Reviews

## 2027-01-09, at 241ede6
**No bug found.** There are six known gaps below, for the owner to decide on.

### What I tried
- README's four examples, from another project after `stet add`. They print what it says.
- 240,000 mixed calls, checked against exact fractions in Python. Scales and limits were at the edges of words and floats, and the bits had long stuck runs. Every refusal, comparison and rounding was right, no rounding or threshold drew a spare digit, and nothing panicked. Feeding a byte at a time changed no answer, and each list equaled its loop.
- The fit to the curve, against mpmath, for 600 ranges with 200,000 draws each. They included each side of where the sampler changes its method, limits out to 10^12 and negative factors. I also tried 300 million plain draws of each curve, and 100 ranges that kept running out, with other calls in between. All fit, and the costliest range took 106 bits a draw.
- Large sizes: ten million decimal places (2 s), a billion digits (0.6 s), limits and factors with 100,000 digits, 10,000 joined scales (1.5 s), and lists that overflow or underflow. A list of ten million exponentials took 6% more time than the loop, and the same memory.

### Gaps for the owner to decide on
README.md or NOTES.md allows each of these, but they could hurt a user. The worst is first.

1. **Two uses of one curve bias each other if the bits run out between them.** Any `normal` call counts as the repeat of an unfinished one, whatever scale it's then given.
   - I drew a height, as `normal(edit bits).scaled(Scale(Ratio(10), Ratio(170)))`, from a supply of 4 random bytes. If it ran out, I fed 400 more, drew noise as `normal(edit bits).scaled(Scale(Ratio(1, 100)))`, and then repeated the height.
   - Of 2,000,000 heights, 2,700 should be over 200, and 1,396 were. Of the noise, 2,250 were over three deviations, where 842 should be. With 8 bytes there were 2,174 such heights, and with 16 there were 2,643. With an exponential in between there was no bias (2,704).
   - NOTES.md's rule that two plain draws are the same if their curves are allows this, but rule 5 reads as if it couldn't happen. README.md said that other calls "bias nothing", and now gives the exception. Is a warning enough?
2. **Giving up on a draw thins the tail just as much.** Starting the height again on a new `Bits` gave 1,370 in place of 2,700. README.md warns of it.
3. **One generator that's passed twice gives the same samples, with no warning.** With `rng = random.new(2027)`, two calls of `bits_from(rng)` both began 0.6906416352942183, -0.5711702202277067. A helper that takes a generator and makes its own `Bits` would repeat itself on every call.
4. **A source that's stuck fills memory, and never fails.** One `normal` from a `Source` of endless zeros, as a broken device might give, had taken 2.5 GB when I stopped it after 2 s.
5. **A list that runs out differs from the loop in two ways.**
   - It strands what it has drawn. From 10,000 bytes, a list of 1,000 normals runs out with nearly all of them made, and then a list of 1 fails too. Someone with a fixed file of bits can't get those floats.
   - It doesn't finish a single draw, which is NOTES.md's open question. After `exponential` ran out on `bits_of([0xff])`, I fed 100 bytes from seed 2027. The loop gave 4.0863302044117775, and a list of one gave 0.08633020441177729. The ticket says that they're equal, but gap 1 shows the bias that this avoids.
6. **Two kinds of call are slow.** Reading a new sample's digits in order, with `digit` and no `refine`, takes 3.5 s for a million and 32 s for three million. A list of one exponential takes 40% longer than the loop, and a list of three takes 17% longer, where the ticket allows a tenth. At ten they're level.

### What's called proved
README.md said more than the claims do about the samplers, and now says which part is proved. In a scratch copy I made these four slips together, and all 302 claims were still proved. The tests caught each one.
- A range that spans zero never gives a negative sample.
- A narrow range's candidates come from only the lower half of their stretch.
- `normal` makes up its sign when the bits run out.
- A table lookup leaves some of the bits that it depended on for the next call.
