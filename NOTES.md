# Notes

## Open questions
- Is it acceptable that the pattern `OutOfBits {}` has to be written `OutOfBits(_)`? A stuck source
  has to fail as running out does, with its own message, and existing programs have to build. Stet
  can't give all three. A second type of failure would break every `fails OutOfBits` list, and get
  past every `catch OutOfBits`. A failure with no field has only one message. So `OutOfBits` has the
  field `is_stuck`, with a default. Making, listing and catching one by its type all still build, but
  a pattern with empty braces, as in `expect … fails OutOfBits {}`, is refused by the compiler.

## Rules that must always hold
1. My samples follow the exponential or the normal distribution exactly, however far out the tail.
2. Asking for more digits never changes those already drawn.
3. I get a comparison or a rounding only when every possible continuation agrees with it.
4. If my random bits run out, I'm told. No bit is made up, and none is used twice. A bit that one
   call has depended on never goes to another, even if the first ran out.
5. Running out spoils nothing: if I add bits and repeat just the call that ran out, on the same
   sample, I get the answer that I'd have had if they'd been there from the start. A call in between
   takes some of those bits, but biases neither answer, unless it's the same draw or list. The next
   of those is the repeat, whatever my purpose, so using it for another purpose biases both.
6. A comparison or a rounding draws digits only while its answer is still open.
7. A sample usually takes two words, and nothing on the heap. So does one from an everyday range.
8. Every continuation of a sample drawn from a range lies inside that range, and so do its bounds
   as soon as it's returned.
9. Within a range, samples follow the curve exactly, right up to each limit and however far out.
10. Running out never biases a sample, whatever other ranges I draw from before I repeat the call.
    One with the same curve, scale and limits is the same draw, and is taken for the repeat.
11. Whatever the range, a draw takes under 300 random bits on average.
12. Each float in a list is one exact sample, rounded once.
13. A list is just what drawing and rounding one at a time gives from the same bits, and it uses
    just the bits that they would. But it doesn't finish a single draw that ran out, and leaves that
    draw's bits alone. I get all of it or a failure, and never a shorter list.
14. If I recover from running out as README.md says, my samples follow their curve exactly. No
    example whose bits could run out draws and rounds on one line.
15. A source that's stuck on one byte is reported, and that loses no bit and cuts off no tail.
16. A chain of scales is exact, and is the same scale however I arrived at it.

## Other rules
- An endless run of 0s, or of 1s, isn't a continuation. So a sample lies strictly between its
  bounds, 0.1… is above one half, and no comparison or rounding ever ties.
- Other calls may come between a draw that ran out and its repeat, which is the next of the same
  draw. They get the next bits that nothing has looked at, and the repeat goes on with the bits that
  they leave.
- Drawing millions of digits one at a time needn't be quick. `refine` gives the same digits at once.
- `bits_from` accepts a generator that the caller can copy, and README.md warns that two calls with
  one `random.Rng` give the same samples.
- Each byte is used from its highest bit down. A `Source` is asked for 4,096 bytes at a time, once
  those that are held aren't enough. Only a draw that has already taken more than that asks for
  more, and never of a source that has been reported as stuck, so that each retry adds only that
  much memory. `used()` counts only the bits that calls have consumed.
- A source that returns no bytes, or fails, doesn't interrupt the count of bytes that are the same.
  A run that's over by the end of a list isn't reported, however long it was, and nor is one while
  calls still get their answers from the bits that are held.
- A draw that runs out keeps every bit that was left, and the next of the same draw from that `Bits`
  starts with them. No other call gets them, and `used()` counts them once that draw is finished.
  Any number of draws may be unfinished. Any other call that runs out keeps the digits that it had
  drawn.
- Two plain draws are the same if their curves are. Two from ranges are the same if their curves,
  scales and limits have the same values, and no scale counts as a factor of 1 with no offset. It
  isn't enough that they cover the same numbers, as an exponential above -5 and one above 0 do.
- A range with neither limit gives the whole curve. It's still not the same draw as a plain one.
- A range is refused before any bit is taken, for the first of these that applies: its lower limit
  isn't below its upper, the curve has no chance of it, or all of it is more than 10^12 from zero in
  the curve's own units. So an exponential below -10^13 has no chance, and isn't called too far.
- In a list with no limit, each float comes from a plain draw, and not from a range with neither
  limit. A list's range is refused as any other is, even if its count is 0. Otherwise a count of 0
  gives an empty list and takes no bits.
- A list that runs out keeps its floats, and the draw or the rounding that it was in. The next of
  the same list from that `Bits` goes on from there, and no other list or single draw gets any of
  it. Meanwhile `used()` counts what it would for the loop. Any number of lists may be unfinished.
- Two lists are the same if their curves, counts and rounding modes are, and their scales and limits
  have the same values. No scale counts as a factor of 1 with no offset.
- A call for a list costs about 15 ns, which the owner has settled is fine. Apart from that, a list
  takes at most a tenth more time and memory than the loop. Its count has no limit, and its memory
  grows only as floats are drawn.
- A chain of 18,250 scales such as 7301/7300, with or without offsets, takes five seconds at most,
  whichever side each is joined on, and also if each is applied to the sample.
- A zero denominator, a scale factor of zero, an infinity and a NaN fail with `BadNumber`. A negative
  factor is allowed.
- Floats underflow and overflow as IEEE 754 says: to a signed zero, and to an infinity or, toward
  zero, the largest float. A decimal that rounds to zero has no sign.
- `to_int` on a scaled sample fails with `TooLarge` as soon as it's certain that the rounded number
  doesn't fit in an Int.
