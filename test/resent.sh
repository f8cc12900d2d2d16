#!/bin/sh
# However a large font or form is used, and however it comes to be defined again, a page mustn't
# cost as much as its size. Each cut takes under a second, and would otherwise take minutes.
set -eu

define() {
  printf '%s ' "$1"
  head -c 20000000 /dev/zero | tr '\0' g
  echo "$2"
}

pages() { awk -v count="$1" 'BEGIN { while (count--) print "page p\ntext Words\nend page" }'; }

# Takes the start of the definition, and the records that make each page use it.
check() {
  # Sheet 2 is cut out. It has either the same definition or one that differs in its last byte.
  for between in a b; do
    {
      echo "load 1 A4;font small 1;use small;$2" | tr ';' '\n'
      define "$1" a; pages 1
      define "$1" "$between"; pages 1
      define "$1" a; pages 100000
    } > resent.txt
    "$PROGRAM" build resent.txt -o resent.job
    timeout 20 "$PROGRAM" cut resent.job --sheets 1,3-100002 -o reprint.job > report \
      || { echo "too slow, or failed: $1 with $2"; exit 1; }
    test "$(grep -c ' big ' report)" = 1
  done
}

check 'font big 1' 'use big'
check 'font big 1' 'form logo 1 big;background front logo'
check 'form big 1 -' 'background front big'
