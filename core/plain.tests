// The samplers written plainly, a bit at a time, with a list for each number's digits.

pub data Ended {}
pub data Coins { bytes: List<u8>, used: Int = 0 }

fn Coins.flip(edit self) -> Int {
  byte = @bytes.get(@used / 8) else fail Ended {}
  bit = (byte >> (7 - @used % 8)) & 1
  @used += 1
  bit
}

fn Coins.uniform_below(edit self, edit x: List<Int>) -> List<Int>? {
  var same = 0
  while @flip() == 0 { same += 1 }
  while x.size <= same { x.push(@flip()) }
  if x[same] == 1 { x[..same] + [0] } else { none }
}

fn Coins.passes_exp(edit self, edit x: List<Int>) -> Bool {
  var run: List<List<Int>> = [x]
  while @uniform_below(edit run[run.size - 1]) is some(next) { run.push(next) }
  x = copy run[0]
  run.size % 2 == 1
}

pub fn Coins.exponential(edit self) -> Text {
  var halves = 0
  loop {
    var x: List<Int> = [@flip()]
    if x[0] == 0 and @passes_exp(edit x) {
      x[0] = halves % 2
      return binary(halves / 2, x)
    }

    halves += 1
  }
}

fn binary(integer: Int, fraction: [Int]) -> Text {
  "{integer.to_radix(2)}.{fraction.map(digit => "{digit}").join("")}…"
}
