# Notes

## Open questions
- **Is an endless run of 0s, or of 1s, a "possible continuation"?** We say no, as Karney does, since
  it has probability zero. So a sample lies strictly between its bounds, 0.1… is above one half,
  and no comparison or rounding ever ties. Saying yes would cost each call some more digits.

## Rules that must always hold
1. My samples follow the exponential or the normal distribution exactly, however far out the tail.
2. Asking for more digits never changes those already drawn.
3. I get a comparison or a rounding only when every possible continuation agrees with it.
4. If my random bits run out, I'm told. No bit is made up, and none is used twice.
5. Running out spoils nothing: if I add bits and repeat the call, I get the answer that I'd have
   had if they'd been there from the start.
6. A comparison or a rounding draws digits only while its answer is still open.
7. A sample usually takes two words, and nothing on the heap.
