#!/bin/sh
# Refuses two ways of writing about running out of bits, each of which has led callers to bias their
# samples.
set -eu

# Repeating a line that draws a sample and then uses it would drop the sample. So no line of an
# example or a comment makes two calls that take bits, and no call's result goes on to the next.
if { grep -Hn '' README.md demo/*.stet; grep -Hn '^ *//' ./*.stet; } |
  grep -E '\(edit \w+[^`]*\(edit \w+|:[0-9]+: *\.\w+\(edit '; then
  echo "Each call that may run out needs a line of its own, and its sample a name"
  exit 1
fi

# The next of the same draw is always taken for the repeat. So wherever a paragraph, a rule or a
# comment promises that other calls bias nothing, it has to give that limit.
awk '
  function judge() {
    if (text ~ /(bias(es)? (nothing|neither)|never bias)/ && text !~ /same draw/) {
      print place ": this promises no bias, and leaves out the same draw"
      status = 1
    }
    text = ""
  }
  FNR == 1 || /^(\/\/)?$/ || /^([0-9]+\.|-) / { judge() }
  text == "" { place = FILENAME ":" FNR }
  { sub(/^ *(\/\/ *)?/, ""); if ($0 != "") text = text " " $0 }
  END { judge(); exit status }
' README.md NOTES.md ./*.stet
