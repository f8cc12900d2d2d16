#!/bin/sh
# Cuts reprints from large and awkward jobs with the built program, $PROGRAM.
set -eu

without_sheet_numbers() { sed 's/sheet [0-9]*:/sheet:/'; }

# A jam in the middle of a run of over 300,000 sheets.
"$PROGRAM" sample -o long.job --customers 100000 > /dev/null
"$PROGRAM" cut long.job --sheets 160000-160400,250000 -o reprint.job > report

# The reprint shows the same as the sheets that the report says it replaces.
replaced=$(awk '/^$/ { on = 0 } on { printf "%s%s", comma, $1; comma = "," } /^  original/ { on = 1 }' report)
"$PROGRAM" show long.job --sheets "$replaced" | without_sheet_numbers > expected
"$PROGRAM" show reprint.job | without_sheet_numbers > actual
cmp expected actual
test "$(grep -c 'sheet:' actual)" -ge 402
test "$(wc -c < reprint.job)" -lt "$(($(wc -c < long.job) / 100))"

for tray in 1 2 3; do
  reported=$(awk -v tray="$tray" \
    '/^$/ { on = 0 } on && $2 == tray { sum += $(NF - 1) } /^Paper/ { on = 1 } END { print sum + 0 }' report)
  test "$reported" = "$(grep -c "sheet: tray $tray," actual)"
done

# Cutting every sheet of a reprint gives the same file again.
"$PROGRAM" cut reprint.job --sheets "1-$(grep -c 'sheet:' actual)" -o again.job > /dev/null
cmp reprint.job again.job

# Two hundred names give the same reprint as the numbers of the sheets that show has them on.
"$PROGRAM" show long.job | awk '
  $1 == "document" && $2 == "Customer" { customer = $3 }
  $1 == "sheet" { sheet = $2 + 0; if (customer % 1000 == 0) print sheet }
  $1 == "front:" && $2 == "Statement" && $3 % 1000 == 999 && $4 == "p1," { print sheet }
' > numbers
set --
for thousand in $(seq 100); do
  set -- "$@" --document "Customer ${thousand}000" --page "Statement $((thousand * 1000 - 1)) p1"
done
timeout 20 "$PROGRAM" cut long.job "$@" -o named.job > /dev/null
"$PROGRAM" cut long.job --sheets "$(paste -sd, numbers)" -o numbered.job > /dev/null
cmp named.job numbered.job

# Leaving out nearly all of the job, in 8,000 runs, is the same as asking for the sheets between.
kept=$(seq -s, 40 40 320000)
runs=$(seq 40 40 320000 | awk '{ print $1 - 39 "-" $1 - 1 }' | paste -sd,)
timeout 20 "$PROGRAM" cut long.job --sheets 1-320000 --except "$runs" -o excepted.job > actual
"$PROGRAM" cut long.job --sheets "$kept" -o numbered.job > expected
cmp expected actual
cmp excepted.job numbered.job
timeout 20 "$PROGRAM" show long.job --sheets 1-320000 --except "$runs" > actual
"$PROGRAM" show long.job --sheets "$kept" > expected
cmp expected actual

# One sheet of a 100,000-page indivisible book, 100,000 documents deep, with a 20 MB font on every
# page. This would take minutes if a page cost as much as its depth or its font's size.
{
  printf 'load 1 A4\nsides long-edge\nuse big\nfont big 1 '
  head -c 20000000 /dev/zero | tr '\0' g
  awk 'BEGIN {
    print "\nindivisible Book"
    for (i = 0; i < 100000; i++) print "document Part"
    for (i = 0; i < 100000; i++) print "page " i "\ntext Words\nend page"
    for (i = 0; i <= 100000; i++) print "end document"
  }'
} > book.txt
"$PROGRAM" build book.txt -o book.job
timeout 60 "$PROGRAM" cut book.job --sheets 777 -o book-reprint.job > report
grep -qF 'Reprint: 50,000 sheets, with 100,000 pages and 0 blank backs' report
test "$(grep -c '^  font' report)" = 1

# Nor does a name cost as much as its depth, even if every document matches it.
timeout 60 "$PROGRAM" cut book.job --page 'Part > 777' -o named.job > /dev/null
cmp book-reprint.job named.job
code=0
timeout 20 "$PROGRAM" show book.job --document Part 2> message || code=$?
test "$code" = 2
grep -qF 'ambiguous, with 100,000 matches: sheets 1-50000 (Book > Part), ' message

# Jobs that were put together from parts often send the same font again.
{
  printf 'load 1 A4\nuse big\n'
  for part in 1 2; do
    printf 'font big 1 '
    head -c 20000000 /dev/zero | tr '\0' g
    awk 'BEGIN { for (i = 0; i < 50000; i++) print "\npage " i "\ntext Words\nend page" }'
  done
} > parts.txt
"$PROGRAM" build parts.txt -o parts.job
timeout 20 "$PROGRAM" cut parts.job --sheets 50000-100000 -o parts-reprint.job > report
test "$(grep -c '^  font' report)" = 1
