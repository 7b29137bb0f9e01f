#!/bin/sh
# Each of README.md's programs prints the text that's shown after it.
set -eu
rm -rf tmp/readme
mkdir -p tmp/readme

# The programs import the package by its own name here, as adding it takes minutes.
awk '
  /^```stet/ { count += 1; file = "tmp/readme/example" count ".stet"; next }
  /^```text/ { file = "tmp/readme/example" count ".txt"; next }
  /^```/ { file = ""; next }
  file { sub("handheld/lookupmath", "lookupmath"); print > file }
' README.md

cd tmp/readme
for program in example*.stet; do
  stet run "$program" > printed
  diff "${program%.stet}.txt" printed
done

test "$(wc -c < tables.bin)" -eq 881
cd ..
rm -r readme
