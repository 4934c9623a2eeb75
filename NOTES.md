# Notes

## Rules that must always hold
1. My samples follow the exponential or the normal distribution exactly, however far out the tail.
   Within a range, they do so right up to each limit.
2. Asking for more digits never changes those already drawn.
3. I get a comparison or a rounding only when every possible continuation agrees with it, and it
   draws digits only while its answer is still open.
4. If my random bits run out, I'm told, and nothing is spoiled.
   - No bit is made up, and none is used twice. A bit that one call has depended on never goes to
     another, even if the first ran out.
   - If I add bits and repeat just the call that ran out, on the same sample, I get the answer that
     I'd have had if they'd been there from the start. So README.md's recoveries give exact samples,
     and no example whose bits could run out draws and rounds on one line.
   - A call in between takes some of those bits, but biases neither answer, unless it's the same
     draw or list. The next of those is the repeat, whatever my purpose, so using it for another
     purpose biases both.
5. A source that's stuck on one byte is reported, and that loses no bit and cuts off no tail.
6. Every continuation of a sample drawn from a range lies inside that range, and so do its bounds
   as soon as it's returned.
7. Whatever the range, a draw takes under 300 random bits on average.
8. Each float in a list is one exact sample, rounded once. The list is just what drawing and
   rounding one at a time gives, from just the same bits. But it doesn't finish a single draw that
   ran out, and leaves that draw's bits alone. I get all of it or a failure, never a shorter list.
9. A chain of scales is exact, and is the same scale however I arrived at it.
10. A sample usually takes two words, and nothing on the heap. So does one from an everyday range.

## Other rules
- An endless run of 0s, or of 1s, isn't a continuation. So a sample lies strictly between its
  bounds, 0.1… is above one half, and no comparison or rounding ever ties.
- Each byte is used from its highest bit down.
- A `Source` is asked for 4,096 bytes at a time, once those that are held aren't enough. Only a draw
  that has already taken more than that asks for more, and never of a source that has been reported
  as stuck, so that each retry adds only that much memory.
- A source that returns no bytes, or fails, doesn't interrupt the count of bytes that are the same.
  A run that's over by the end of a list of bytes isn't reported, however long it was, and nor is
  one while calls still get their answers from the bits that are held.
- A draw that runs out keeps every bit that was left. Any other call on a sample that runs out keeps
  the digits that it had drawn.
- `used()` counts only the bits that calls have consumed, and those of a draw that ran out once it's
  finished. While a list is unfinished, it counts what it would for the loop.
- In telling whether two draws from ranges, or two lists, are the same, no scale counts as a factor
  of 1 with no offset. It isn't enough that they cover the same numbers, as an exponential above -5
  and one above 0 do. A range with neither limit gives the whole curve, but isn't a plain draw.
- A list with a count of 0 is empty and takes no bits. The count has no limit, and a list's memory
  grows only as floats are drawn.
- Apart from about 15 ns for the call, a list takes at most a tenth more time and memory than the
  loop.
- A chain of 18,250 scales such as 7301/7300, with or without offsets, takes five seconds at most,
  whichever side each is joined on, and also if each is applied to the sample.
- A zero denominator, a scale factor of zero, an infinity and a NaN fail with `BadNumber`.
- Floats underflow and overflow as IEEE 754 says: to a signed zero, and to an infinity or, toward
  zero, the largest float. A decimal that rounds to zero has no sign.
- `to_int` on a scaled sample fails with `TooLarge` as soon as it's certain that the rounded number
  doesn't fit in an Int.
