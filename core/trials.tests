import ./chances { chance_of }
import ./wide { Wide }

// A number that has so many digits that it's as good as known.
fn near(value: F64, count: Size) -> Digits {
  prefix = value.ldexp(50).to_int() else panic("it's below 1")
  Digits(false, Wide(prefix).shl(count - 50), count)
}

test "von Neumann's trial passes with chance e^-x" {
  (value, count) = each((0.1, 50), (0.5, 70), (0.6, 50))
  chance = chance_of((edit tape) => {
    var x = near(value, count)
    passes_exp(edit x, edit tape)
  })

  chance.expect_near((-value).exp(), within: 0.001)
}

test "Karney's trial passes with chance e^(-x²/2)" {
  (value, count) = each((0.1, 50), (0.5, 70), (0.9, 50))
  chance = chance_of((edit tape) => {
    var x = near(value, count)
    passes_exp_half_square(edit x, edit tape)
  })

  chance.expect_near((-value * value / 2.0).exp(), within: 0.001)
}
