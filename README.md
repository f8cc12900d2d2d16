# recut

A jam has spoiled some sheets in the middle of a long print run. `recut` cuts a small job that prints just those sheets again, with the fonts, background forms and paper settings that they inherited from earlier pages, and counts the paper to put in each tray.

    stet build -o recut

    ./recut sample -o mailing.job
    ./recut cut mailing.job --sheets 2950-3250,4000 -o reprint.job
    ./recut show reprint.job --sheets 1-2

| Command | What it does |
|-|-|
| `cut JOB --sheets SHEETS -o FILE` | Writes the reprint, and prints a report of its pages, resources and paper |
| `show JOB [--sheets SHEETS]` | Prints what lands on each sheet, with the version of each font and form |
| `sample -o FILE [--customers N] [--seed N]` | Invents a bank's mailing, of about three sheets for each customer |
| `build LISTING -o FILE` | Makes a job from a listing that you write |

Sheets are numbered from 1, in the order that they leave the press. The exit code is 1 for a bad job or listing, 2 for a bad request or a file that can't be read, and 3 if the output can't be written.

The job's file is held in memory. Cutting 400 sheets from a 750 MB job of 3.3 million took 2.3 seconds and 760 MB. Reprinting nearly all of that job took 10 seconds and 7.7 GB.

## An example

    ./recut build examples/letters.txt -o letters.job
    ./recut cut letters.job --sheets 3-4 -o again.job

```text
Spoiled: 2 of 4 sheets
Reprint: 3 sheets, with 4 pages and 2 blank backs

Sheets
  original  reprint  first page  last page
  2-4       1-3      Contract 1  Bo 1

Indivisible documents that are reprinted whole
  Contract  sheets 2-3  replaces 1 good sheet too

Fonts and forms
  font  body        v1  29 bytes
  font  body        v2  30 bytes
  font  logo        v2  22 bytes
  form  letterhead  v1  25 bytes

Paper
  tray 1  A4 white  1 sheet
  tray 2  A4 cream  2 sheets
```

## Jobs
A job is a run of records, and a listing has a line for each. Indentation, blank lines and lines that start with `#` are ignored.

| Record | Meaning |
|-|-|
| `font NAME VERSION GLYPHS…` | Defines or replaces a font |
| `form NAME VERSION FONT,FONT ARTWORK…` | Defines or replaces a background form that uses those fonts, or none for `-` |
| `load TRAY STOCK…` | Says what paper a tray holds from here on |
| `tray TRAY` | Chooses the tray, which is 1 at first |
| `sides one-sided`, `long-edge` or `short-edge` | Chooses one-sided printing, as at first, or the edge for two-sided |
| `background front FORM`, `background back FORM` | Chooses the form behind fronts or backs, or none for `-` |
| `use FONT` | Chooses the font for text |
| `document NAME…` or `indivisible NAME…`, and `end document` | Enclose pages and other documents |
| `page LABEL…`, `text TEXT…` and `end page` | Make a page |
| `new sheet` | Starts the next page on a new sheet |

The first seven may come anywhere, even inside a page, and last until they're replaced. Text uses the font as it's defined at that moment. A page's paper, its form and that form's fonts are fixed when it begins.

A page goes on the back of the page before it if that's a two-sided front with the same tray, stock and sides, and no document's start or end, or `new sheet`, comes between them. Otherwise that back stays blank.

The binary file is `PJOB`, the byte 1, each `Record` of src/job.stet in Stet's binary encoding, and a big-endian CRC-32 of all that. A reprint is a job like any other, so it can be cut again after a second jam.

## What's proved, and what's tested
Proved, for every run that returns:
- **The right sheets are chosen.** They're exactly the spoiled ones, and all the sheets of each indivisible document that has a spoiled one. A sheet number past the job's end is refused, and no other is. Finding where the documents lie, and then gathering the chosen sheets, are only tested.
- **The reprint is exact and stands alone.** Given only the reprint's records, a fresh simulated press puts out the gathered sheets, in order and in the same documents. Each has the same tray, stock and sides, the same front and back or blank, and the same contents of every font and form. Reading the original and saving the reprint as bytes are only tested.
- **The paper count is right.** It's worked out from the sheets that the reprint prints, and gives the number for each tray and stock. Putting it in the report is only tested.
- **`cut` saves only after finding that its output isn't the job's own file.**

Only tested:
- That the simulated press follows the rules under "Jobs". Whole cuts of random jobs are compared with a separate, slow model.
- That a job's file reads back as it was written, and that one which is cut short or has a flipped bit is refused.
- That a reprint has no font, form or setting that it could do without.
- That a reprint is written whole or not at all, through kills, power cuts and disk failures.
- The listing's syntax, the sheet numbers' syntax, the report, `show` and `sample`.
