#!/bin/sh
# Runs each command on 5,000 words and 12 patterns that overlap. The expected count was worked out
# apart from the program, by inclusion and exclusion over the patterns.
set -eu

awk 'function below(n) { seed = seed * 16807 % 2147483647; return seed % n }
BEGIN {
  seed = 1
  alphabet = "abcdefghijklmnopqrstuvwxyz"
  print "[letters]"
  for (i = 0; i < 26; i++) print substr(alphabet, i + 1, 1), (i % 9 + 1) * 10 ^ int(i / 9)
  print "[words]"
  while (count < 5000) {
    word = ""
    for (i = 2 + below(4); i > 0; i--) word = word substr(alphabet, below(26) + 1, 1)
    if (word in seen) continue
    seen[word] = 1
    syllables = 1 + below(3)
    kinds = "k" below(6)
    if (below(4) == 0) kinds = kinds " k" below(6)
    print word, syllables, kinds
    count++
  }
  print "[patterns]"
  for (p = 0; p < 12; p++) {
    pattern = ""
    for (i = 0; i < 7 + p % 3; i++) pattern = pattern " <k" below(6) ">"
    print pattern
  }
}' > book

count=3571636473249032933793
run() { "$PROGRAM" "$@" --year 2027 --syllables 15; }

run count book | grep -q "^Found $count phrases"

run list book --per-page 2000 > page
[ "$(grep '^[0-9]*\. ' page | cut -d ' ' -f 2- | sort -u | wc -l)" -eq 2000 ]
[ "$(grep -c '^  total .* = 2027$' page)" -eq 2000 ]

# The last phrase can be reached directly. With its first word spoiled, it's one change away.
last=$(run list book --per-page 1 --page $count | sed -n "s/^$count\. //p")
rest=${last#* }
run revise book "aaaaaa $rest" --lock "$rest" --per-page 5000 > revisions
grep -q 'with 1 change' revisions
grep -q "\. $last\$" revisions

# A range of every length shares its work between them, so it needs about as much memory as one.
"$PROGRAM" count book --year 2027 --syllables 1-1000000 --memory 300 > out
grep -q ' in 1 to 1,000,000 syllables' out
