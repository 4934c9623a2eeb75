# Notes

## Open questions
- **Is an endless run of 0s, or of 1s, a "possible continuation"?** We say no, as Karney does, since
  it has probability zero. So a sample lies strictly between its bounds, 0.1… is above one half,
  and no comparison or rounding ever ties. Saying yes would cost each call some more digits.
- **May other calls come between a draw that ran out and its repeat?** We say yes. They get the next
  bits that nothing has looked at, and the repeat goes on with the bits that they leave. Finishing
  the draw first would give the same answers as if it had never run out, but would make those calls
  fail until it was finished.
- **Does drawing millions of digits one at a time have to be quick?** We say no. It takes quadratic
  time, 5 seconds for 1.2 million, and `refine` gives the same digits at once. Saying yes would need
  a second way to store long samples, with its own proofs.
- **Should `bits_from` accept a generator that the caller can copy?** We say yes, so two calls with
  one `random.Rng` give the same samples, with no error. Taking a seed instead would make that harder
  to do by accident, but would change the interface.

## Rules that must always hold
1. My samples follow the exponential or the normal distribution exactly, however far out the tail.
2. Asking for more digits never changes those already drawn.
3. I get a comparison or a rounding only when every possible continuation agrees with it.
4. If my random bits run out, I'm told. No bit is made up, and none is used twice. A bit that one
   call has depended on never goes to another, even if the first ran out.
5. Running out spoils nothing: if I add bits and repeat the call, I get the answer that I'd have
   had if they'd been there from the start. A call in between takes some of those bits, but biases
   neither answer.
6. A comparison or a rounding draws digits only while its answer is still open.
7. A sample usually takes two words, and nothing on the heap.

## Other rules
- Each byte is used from its highest bit down. A `Source` is asked for 4,096 bytes at a time, once
  those that are held aren't enough. Only a draw that has already taken more than that asks for
  more. `used()` counts only the bits that calls have consumed.
- A draw that runs out keeps every bit that was left, and the next draw of the same curve from that
  `Bits` starts with them. No other call gets them, and `used()` counts them once that draw is
  finished. Any other call that runs out keeps the digits that it had drawn.
- A zero denominator, a scale factor of zero, an infinity and a NaN fail with `BadNumber`. A negative
  factor is allowed.
- Floats underflow and overflow as IEEE 754 says: to a signed zero, and to an infinity or, toward
  zero, the largest float. A decimal that rounds to zero has no sign.
- `to_int` on a scaled sample fails with `TooLarge` as soon as it's certain that the rounded number
  doesn't fit in an Int.
