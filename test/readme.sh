#!/bin/sh
# Callers copy README.md's examples, so each has to run as shown, and to give fair samples.
set -eu
folder=tmp/readme
rm -rf $folder
mkdir -p $folder

sed 's|you/exactrandom|exactrandom|' README.md | awk -v folder=$folder '
  /^```stet$/ { file = folder "/example_" ++count ".stet"; next }
  /^```$/ { file = "" }
  file { print > file }
'

refuse() {
  echo "$1"
  exit 1
}

run() {
  stet build "$1" -o $folder/program > $folder/log 2>&1 || refuse "$(cat $folder/log)"
  $folder/program > $folder/printed || refuse "$1 failed, after printing: $(cat $folder/printed)"
}

# Repeating a line that draws a sample and then uses it would drop the sample. So no line of an
# example or a comment makes two calls that take bits, and no call's result goes on to the next.
{ grep -Hn '' README.md demo/*.stet; grep -Hn '^ *//' ./*.stet; } > $folder/shown
if grep -E '\(edit \w+[^`]*\(edit \w+|:[0-9]+: *\.\w+\(edit ' $folder/shown; then
  refuse "Each call that may run out needs a line of its own, and its sample a name"
fi

# The next of the same draw is always taken for the repeat. So wherever a paragraph, a rule or a
# comment promises that other calls bias nothing, it has to give that limit.
awk '
  function judge() {
    if (text ~ /(bias(es)? (nothing|neither)|never bias)/ && text !~ /same draw/) {
      print place ": this promises no bias, and leaves out the same draw"
      status = 1
    }
    text = ""
  }
  FNR == 1 || /^(\/\/)?$/ || /^([0-9]+\.|-) / { judge() }
  text == "" { place = FILENAME ":" FNR }
  { sub(/^ *(\/\/ *)?/, ""); if ($0 != "") text = text " " $0 }
  END { judge(); exit status }
' README.md NOTES.md ./*.stet

# A comment after a `Console.print` is the line that it prints.
for example in $folder/example_*.stet; do
  run "$example"
  sed -n 's|.*Console\.print(.*)  // ||p' "$example" | while read -r line; do
    grep -qxF -e "$line" $folder/printed || refuse "$example didn't print $line"
  done
done

# Runs the example that defines a function, with the `main` on standard input in place of its own.
run_with_main() {
  example=$(grep -l "^fn $1(" $folder/example_*.stet) || refuse "No example defines $1"
  { sed '/^fn main()/,$d' "$example"; cat; } > $folder/"$1".stet
  run $folder/"$1".stet
}

# Recovering as shown gives the floats that the same bytes give when they're there from the start.
run_with_main next_float <<'END'
fn main() -> u8 {
  var rng = random.new(1), bits = bits_of([]), whole = bits_of(random.new(1).bytes(16_000_000))
  floats = List.filled_by(2_000_000, _ => next_float(edit bits, edit rng))
  is_same = floats == exactrandom.draw_floats(edit whole, :exponential, floats.size)
  (over, under) = (floats.count(x => x > 7.0), floats.count(x => x < 0.001))
  Console.print("{over} over 7, {under} under 0.001, the same floats: {is_same}")
  if is_same and over == 1799 and under == 1976 { 0 } else { 1 }
}
END

# Keeping two purposes apart as shown leaves the tails of both as they should be.
run_with_main draw_height <<'END'
fn main() -> u8 {
  var rng = random.new(1), tall = 0, noises = 0, loud = 0
  for _ in 0..2_000_000 {
    var bits = bits_of(rng.bytes(4))
    var height = draw_height(edit bits) catch OutOfBits(_) {
      bits.feed(rng.bytes(400))
      var noise = draw_noise(edit bits)
      noises += 1
      loud += Int(noise.is_above(edit bits, Ratio(3, 100)))
      loud += Int(not noise.is_above(edit bits, Ratio(-3, 100)))
      draw_height(edit bits)
    }

    bits.feed(rng.bytes(8))
    tall += Int(height.is_above(edit bits, Ratio(200)))
  }

  share = F64(loud) / F64(noises)
  Console.print("{tall} heights are over 200, and {share} of the noise is beyond 3/100")
  if 2490 <= tall <= 2910 and 0.0024 <= share <= 0.0030 { 0 } else { 1 }
}
END
