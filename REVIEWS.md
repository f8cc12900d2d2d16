# Reviews

## 2027-01-08, at f62d7db
No bug found.

### Tried, on the built program
- About 67,000 requests on 11,000 random jobs, mixing all six options, against a separate model. The exit codes, `show` of the job and of the reprint, the spoiled count, the runs, the sheets to pull and the paper all agreed. Every cut gave the same bytes as one by its spoiled sheets' numbers.
- About 35,000 damaged jobs whose checksum had been put right. None panicked, and each one that was accepted gave a reprint that matched it.
- Odd sheet numbers, names that look like options or aren't UTF-8, labels with control characters, and listings with CR LF or a byte order mark.
- A job that was empty, cut short, doubled, piped in, or replaced or moved to `--out` during the cut. `--out` as a dangling link, a pipe, a descriptor or the job under another name. Two cuts to one file at once.
- A 4.6 GB job of 19.7 million sheets (45 s and 4.5 GB, by name), 3 million nested documents, and 20,000 options. A cut without `--except` takes about as long as before that option came, 4 to 5 s here for a million customers.

### For the owner to decide
Each of these was seen. They follow README.md or NOTES.md, or need unlikely input, but could hurt a user. The worst is first. v.job is built from examples/vouchers.txt, and m.job is the default sample.

1. **A thousands comma picks other sheets, with no warning,** though the report writes its own counts with one. `cut m.job --sheets 1-100,4000-4100 --except 4,050 -o o.job` exits with 0, leaves spoiled sheet 4 out of the reprint, and reprints the good sheet 4050. `--sheets 4,050` cuts sheets 4 and 50. Should a number that starts with 0 be refused? That wouldn't catch `4,150`.
2. **The original job is spared only if it's the very file that the command reads.** `cat v.job | recut cut /dev/stdin --sheets 1 -o v.job` replaces it with a one-sheet reprint, and exits with 0. So does `cut again.job --sheets 1 -o v.job`, a slip that a second jam invites. Rule 6 says that the original is never overwritten. Should replacing a file need an option?
3. **An excepted sheet of an indivisible document is reprinted.** `cut v.job --document Vouchers --except 4-5 -o o.job` reprints 3-6, counts 4 sheets of paper and lists 4-5 to pull. The ticket says to leave them out, and SPEC.md says to reprint the document whole. This is the open question in NOTES.md.
4. **Some pages can't be given by name.** With a page `Cover` outside any document and another in the document `Ann`, the first one's full name is refused as ambiguous. A label with a right-to-left mark (U+200F) is printed in the report without it, and `--page` doesn't find what was printed. Both can still be cut by number.
5. **Every page costs time for each font that its form names,** and NOTES.md sets no limit on those. Cutting 301 of 300,000 pages took 0.6 s with 30 fonts in the form, 3.3 s with 300 and 27 s with 3,000. README.md's "a page costs no more time for having a large font or form" holds for bytes, but not for fonts.
6. **A listing whose lines end in CR alone is read as one line.** `load 1 A4\rpage One\rend page\r` builds a job of no sheets, silently and with exit code 0.

## 2027-01-08, at 1907a88
No bug found. This review looked where the one above didn't, and its six cases are still open.

### Tried, on the built program
- 48,000 requests on 6,000 random jobs with confusing names, against a separate model of the whole report. The 24,480 reports agreed byte for byte, including "Named", the labels, the fonts and forms, the reloads and the order of long paper lists. So did the messages of the 23,520 refusals, none of which wrote a file.
- Second and later jams. 18,530 of those cuts were of a reprint, up to eight in a chain, and each gave the same bytes as a cut of those sheets straight from the original.
- Eleven shapes of job at 100,000 and at 400,000 pages or lines, such as a new font, form, stock or tray for every page, one huge page, and deeply nested indivisible or empty documents. Time grew about in step with size, and no command took 2 s.
- A job that's rewritten in place during 400 cuts, which gave a report of one whole version or were refused as damaged. Slow and non-blocking pipes, a named pipe with a late writer, and a terminal.
- Four signals and a file size limit during the save. The old `--out` was always whole, and the next save removed the hidden file that a signal left.
- Hand-made records with a missing or extra field, or a label that's empty, has a line break or isn't UTF-8. Persian, Japanese and emoji labels. Joined, empty and misspelled options, and `--out` as `v.job/`, `nope/../v.job`, redirected standard input or a name of 255 bytes.

### For the owner to decide
Each of these was seen, and none breaks README.md. The worst is first. v.job is built from examples/vouchers.txt.

1. **"Good sheets to pull" doesn't say whose sheets they are.** Give each of the documents `Ann` and `Bo` an indivisible `Contract` of one-sided pages `p1` and `p2`, and cut `--page 'Ann > Contract > p1' --page 'Bo > Contract > p2'`. The row is `sheets 2-3  p2  p1`, and both documents are listed as just `Contract`. The numbers are right, but an operator who goes by the labels, as they did to name the jam, can pull another customer's sheets. Should these rows have full names, as "Named" does?
2. **A private job gives a reprint that anyone can read.** With v.job at mode 600 and a umask of 022, `cut v.job --sheets 1 -o new.job` makes new.job with mode 644. That's usual for a command, but the pages may be bank statements. Should a new reprint take its job's mode?
3. **There are two more ways to lose the original,** beside case 2 above. `sample -o v.job` replaces a real job with an invented one, and exits with 0. And README.md's gap of a move after the last check can be hit: while `cut x.job --sheets 1-400000 -o y.job` was saving, for about 0.2 s, I moved x.job (a sample of 150,000 customers) to y.job. In all three tries the reprint replaced it, with exit code 0. Refusing to replace a file without an option could settle both.
