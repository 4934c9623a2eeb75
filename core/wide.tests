// The numbers on each side of where an Int and an i128 overflow.
fn edges() -> List<Integer> {
  var numbers = List<Integer>()
  for exponent in [0, 5, 63, 64, 126, 127, 128, 200] {
    for step in -1..=1 {
      n = Integer.from_int(1).shl(exponent).add_int(step)
      numbers.append([n.neg(), n])
    }
  }

  numbers
}

test "operations on one number agree with big integers" {
  for n in edges() {
    wide = Wide.from_big(n)
    expect wide.to_big() == n and wide.to_int() == n.to_int()
    expect wide.is_zero() == n.is_zero() and wide.is_negative() == n.negative
    expect wide.bit_width() == n.magnitude.bit_length()
    expect wide.negated() == Wide.from_big(n.neg())
    if not n.is_zero() {
      (odd, twos) = wide.split_twos()
      expect odd.abs().has_bit(0) and odd.shl(twos) == wide
    }

    for count in [0, 1, 63, 64, 126, 127, 128, 300] {
      expect wide.shl(count) == Wide.from_big(n.shl(count))
      expect wide.shr(count) == Wide.from_big(n.shr(count))
    }
  }
}

test "operations on two numbers agree with big integers" {
  for m in edges() {
    for n in edges() {
      (a, b) = (Wide.from_big(m), Wide.from_big(n))
      expect a.add(b) == Wide.from_big(m.add(n))
      expect a.mul(b) == Wide.from_big(m.mul(n))
      expect a.is_at_most(b) == (m.compare(n) <= 0)
      expect a.gcd(b).to_big() == m.magnitude.gcd(n.magnitude).to_integer()
      if n.sign() > 0 { expect a.floor_div(b).to_big() == m.div_rounded(n, :floor) }
    }
  }
}
