// The samplers written plainly, a bit at a time, with a list for each number's digits.

pub data Ended {}
pub data Coins { bytes: List<u8>, used: Int = 0 }

fn Coins.flip(edit self) -> Int {
  byte = @bytes.get(@used / 8) else fail Ended {}
  bit = (byte >> (7 - @used % 8)) & 1
  @used += 1
  bit
}

fn Coins.uniform_below(edit self, edit x: List<Int>) -> List<Int>? {
  var same = 0
  while @flip() == 0 { same += 1 }
  while x.size <= same { x.push(@flip()) }
  if x[same] == 1 { x[..same] + [0] } else { none }
}

fn Coins.passes_exp(edit self, edit x: List<Int>) -> Bool {
  var run: List<List<Int>> = [x]
  while @uniform_below(edit run[run.size - 1]) is some(next) { run.push(next) }
  x = copy run[0]
  run.size % 2 == 1
}

pub fn Coins.exponential(edit self) -> Text {
  var halves = 0
  loop {
    var x: List<Int> = [@flip()]
    if x[0] == 0 and @passes_exp(edit x) {
      x[0] = halves % 2
      return binary(halves / 2, x)
    }

    halves += 1
  }
}

fn Coins.passes_exp_half_square(edit self, edit x: List<Int>) -> Bool {
  var run: List<List<Int>> = [x]
  while @flip() == 1 {
    next = @uniform_below(edit run[run.size - 1]) else break
    if @uniform_below(edit run[0]) is none { break }
    run.push(next)
  }

  x = copy run[0]
  run.size % 2 == 1
}

fn Coins.passes_half(edit self) -> Bool {
  var x: List<Int> = [@flip()]
  x[0] == 1 or not @passes_exp(edit x)
}

pub fn Coins.normal(edit self) -> Text {
  loop {
    var k = 0, is_kept = true, x = List<Int>()
    while @passes_half() { k += 1 }
    for _ in 0..k * (k - 1) { is_kept = is_kept and @passes_half() }
    for _ in 0..k { is_kept = is_kept and @passes_exp(edit x) }
    if is_kept and @passes_exp_half_square(edit x) { return "-".repeat(@flip()) + binary(k, x) }
  }
}

fn binary(integer: Int, fraction: [Int]) -> Text {
  "{integer.to_radix(2)}.{fraction.map(digit => "{digit}").join("")}…"
}
