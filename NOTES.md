# Notes

## Open questions
SPEC.md leaves these open. Each has the answer that the program gives today.

- **Does a document undo its definitions and settings when it ends?** No. Pages inherit "from earlier pages", so a change lasts until it's replaced, whichever document it was made in.
- **Can two documents share a sheet?** No. Every document, at any depth, starts on a new sheet, and so does whatever follows it.
- **Which version of a font does a form use?** The one that's current when the page begins, and not the one from when the form was defined.
- **Does a blank back get the background form for backs?** No. Nothing is printed on it.
- **Is `--sheets 4,050` one sheet or two?** Two, 4 and 50, since a comma always separates. But the report writes its counts as 4,050, and an operator who does the same gets the wrong sheets with no warning. Separating runs in another way would let this be refused.
- **Is there a limit on a name's length, or on a form's number of fonts?** No, though every page pays for them. With a stock name of 1 MB, or a form with 5,000 fonts, any cut of a 50,000-page job takes about 5 seconds. A long name also widens every row of its table in the report.
- **May a reprint be too large for memory?** No. It's held whole, at over 2 KB a sheet for the sample, which suits a jam but not restarting a run of millions.

## Rules that must always hold
1. Every spoiled sheet is reprinted, once and in its original order, and no good sheet is reprinted unless rule 4 calls for it.
2. Every reprinted page has exactly the fonts, background form, tray, paper and sides that it had in the original, and the reprint needs nothing from the original job.
3. Fronts and backs stay paired, and a blank back stays blank.
4. An indivisible document is reprinted whole if any of its sheets was spoiled.
5. The paper count for each tray is what the reprint will really take from it.
6. The original job is never overwritten, and a damaged job is refused rather than reprinted wrongly.

## Other rules
- An indivisible document takes along all the documents inside it, but not the one around it.
- A font or form is told from another by its whole contents, so replacing one without changing its version still counts.
- A job that breaks the format anywhere is refused, even if the fault is after the spoiled sheets.
- Runs of sheets may overlap and come in any order. The reprint has each sheet once, in the job's order.
- A reprint keeps its pages' labels and the documents around them, but its sheets are numbered from 1 again.
- The report lists an indivisible document only if it has both spoiled and good sheets, and isn't inside another indivisible one.
- If a tray feeds more than one stock during a reprint, each stock is counted separately, and the report says before which sheet to reload it.
- `--out` replaces a file that's already there, unless it's the command's own input.
- `cut` and `sample` refuse an `--out` that's their own standard output, since what they print would spoil the job. Both may go to /dev/null.
