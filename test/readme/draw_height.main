// test/readme.sh runs this with the functions of README.md's example.
//
// Keeping two purposes apart as shown leaves the tails of both as they should be.
fn main() -> u8 {
  var rng = random.new(1), tall = 0, noises = 0, loud = 0
  for _ in 0..2_000_000 {
    var bits = bits_of(rng.bytes(4))
    var height = draw_height(edit bits) catch OutOfBits(_) {
      bits.feed(rng.bytes(400))
      var noise = draw_noise(edit bits)
      noises += 1
      loud += Int(noise.is_above(edit bits, Ratio(3, 100)))
      loud += Int(not noise.is_above(edit bits, Ratio(-3, 100)))
      draw_height(edit bits)
    }

    bits.feed(rng.bytes(8))
    tall += Int(height.is_above(edit bits, Ratio(200)))
  }

  share = F64(loud) / F64(noises)
  Console.print("{tall} heights are over 200, and {share} of the noise is beyond 3/100")
  if 2490 <= tall <= 2910 and 0.0024 <= share <= 0.0030 { 0 } else { 1 }
}
