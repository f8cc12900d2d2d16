# Notes

## Open questions
- Should `--except` be able to break up an indivisible document? Its ticket leaves excepted sheets out of the reprint, but rule 4 and SPEC.md reprint such a document whole if any of its sheets was spoiled. Where the two clash, rule 4 wins. The excepted sheet counts as good, but it's reprinted, is in the paper count and is listed under "Good sheets to pull". If all of a document's sheets that were asked for are excepted, none of it is reprinted.

## Rules that must always hold
1. Every spoiled sheet is reprinted, once and in its original order, and no good sheet is reprinted unless rule 4 calls for it.
2. Every reprinted page has exactly the fonts, background form, tray, paper and sides that it had in the original, and the reprint needs nothing from the original job.
3. Fronts and backs stay paired, and a blank back stays blank.
4. An indivisible document is reprinted whole if any of its sheets was spoiled.
5. The paper count for each tray is what the reprint will really take from it.
6. The original job is never overwritten, and a damaged job is refused rather than reprinted wrongly.
7. A cut by names writes the same reprint, byte for byte, as a cut by those sheets' numbers.
8. A name that could mean two places is refused, never guessed.
9. Discarding the spoiled sheets, pulling the listed good ones and adding the reprint leaves exactly one copy of every sheet.
10. A sheet given to `--except` never counts as spoiled.
11. Every other sheet that was asked for is still reprinted.

## Settled rules
- A definition or a setting lasts until it's replaced, even after the document that it was made in has ended.
- No two documents share a sheet. Every document, at any depth, starts on a new sheet, and so does whatever follows it.
- A form uses the version of a font that's current when the page begins.
- Nothing is printed on a blank back, not even the background form for backs.
- In `--sheets` a comma always separates, so `4,050` is sheets 4 and 50.
- There's no limit on a name's length, or on a form's number of fonts.
- A reprint is held whole in memory.

## Other rules
- An indivisible document takes along all the documents inside it, but not the one around it.
- A font or form is told from another by its whole contents, so replacing one without changing its version still counts.
- A job that breaks the format anywhere is refused, even if the fault is after the spoiled sheets.
- Runs of sheets may overlap and come in any order. The reprint has each sheet once, in the job's order.
- A reprint keeps its pages' labels and the documents around them, but its sheets are numbered from 1 again.
- The report lists an indivisible document only if it has both spoiled and good sheets, and isn't inside another indivisible one.
- If a tray feeds more than one stock during a reprint, each stock is counted separately, and the report says before which sheet to reload it.
- `--out` replaces a file that's already there, unless it's the command's own input.
- `cut` and `sample` refuse an `--out` that's their own standard output, since what they print would spoil the job. Both may go to /dev/null.
- A label or a document's name may have ` > ` in it. Only whole documents can be left off a full name, so `b` doesn't match a page labeled `a > b`. `a > b` matches both that page and a page `b` in a document `a`.
- `--page`, `--after` and `--before` match only pages, and `--document` only documents. The argument after one of them is its name, even if it starts with a hyphen.
- A document and one inside it are two matches, even if they have the same sheets. An ambiguous name's matches are listed in the order that they begin, so the outer one comes first.
- An `--after` or a `--before` is lone only if it's the only one of either, so two `--after` with no `--before` are refused. Like any mistake in the command line, unequal counts are refused before the job is read.
- If several names or pairs are at fault, only the first is reported, in the order of the report's "Named".
- A run of good sheets to pull may cross from one indivisible document into the next. It may include the sheet that `--after` or `--before` named.
- A bad job is reported first, then a name at fault, a sheet past the end in `--sheets`, one in `--except`, and last that no sheets are left. A `cut` with `--except` alone is refused before the job is read.
- `--except` may take away all the sheets of one name or one jam, if another option leaves some. It doesn't settle an ambiguous name, even if it takes away all the matches but one.
