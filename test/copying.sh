#!/bin/sh
# A copy of a sample would go on to get different digits, and a copy of a supply would use its bits
# twice. So a program that copies either mustn't compile.
set -eu
mkdir -p tmp

for value in 'bits_of([])' 'normal(edit bits)' 'normal(edit bits).scaled(Scale(Ratio(2)))'; do
  cat > tmp/copying.stet <<END
import exactrandom { Ratio, Scale, bits_of, normal }

fn main() {
  var bits = bits_of([])
  original = $value
  _ = [copy original, original]
}
END
  if ! stet check tmp/copying.stet 2>&1 | grep -q "so it can't be copied"; then
    echo "A copy of $value wasn't refused"
    exit 1
  fi
done
