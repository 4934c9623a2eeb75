#!/bin/sh
# Callers copy README.md's examples, so each has to run as shown, and to give fair samples.
set -eu
folder=tmp/readme
rm -rf $folder
mkdir -p $folder

sed 's|you/exactrandom|exactrandom|' README.md | awk -v folder=$folder '
  /^```stet$/ { file = folder "/example_" ++count ".stet"; next }
  /^```$/ { file = "" }
  file { print > file }
'

refuse() {
  echo "$1"
  exit 1
}

run() {
  stet build "$1" -o $folder/program > $folder/log 2>&1 || refuse "$(cat $folder/log)"
  $folder/program > $folder/printed || refuse "$1 failed, after printing: $(cat $folder/printed)"
}

# A comment after a `Console.print` is the line that it prints.
for example in $folder/example_*.stet; do
  run "$example"
  sed -n 's|.*Console\.print(.*)  // ||p' "$example" | while read -r line; do
    grep -qxF -e "$line" $folder/printed || refuse "$example didn't print $line"
  done
done

# Each readme/NAME.main takes the place of the `main` of the example that defines NAME, and tries
# that example's own functions on millions of samples.
for main in test/readme/*.main; do
  name=$(basename "$main" .main)
  example=$(grep -l "^fn $name(" $folder/example_*.stet) || refuse "No example defines $name"
  { sed '/^fn main()/,$d' "$example"; cat "$main"; } > $folder/"$name".stet
  run $folder/"$name".stet
done
