// test/readme.sh runs this with the functions of README.md's example.
//
// Recovering as shown gives the floats that the same bytes give when they're there from the start.
fn main() -> u8 {
  var rng = random.new(1), bits = bits_of([]), whole = bits_of(random.new(1).bytes(16_000_000))
  floats = List.filled_by(2_000_000, _ => next_float(edit bits, edit rng))
  is_same = floats == exactrandom.draw_floats(edit whole, :exponential, floats.size)
  (over, under) = (floats.count(x => x > 7.0), floats.count(x => x < 0.001))
  Console.print("{over} over 7, {under} under 0.001, the same floats: {is_same}")
  if is_same and over == 1799 and under == 1976 { 0 } else { 1 }
}
