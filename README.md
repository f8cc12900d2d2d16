# recut

A jam has spoiled some sheets in the middle of a long print run. `recut` cuts a small job that prints just those sheets again, with the fonts, background forms and paper settings that they inherited from earlier pages, and counts the paper to put in each tray.

    stet build -o recut

    ./recut sample -o mailing.job
    ./recut cut mailing.job --sheets 2950-3250,4000 -o reprint.job
    ./recut show reprint.job --sheets 1-2

| Command | What it does |
|-|-|
| `cut JOB --sheets SHEETS -o FILE` | Writes the reprint, and prints a report of its pages, resources and paper |
| `show JOB [--sheets SHEETS]` | Prints what lands on each sheet, with the version of each font and form |
| `sample -o FILE [--customers N] [--seed N]` | Invents a bank's mailing, of about three sheets for each customer |
| `build LISTING -o FILE` | Makes a job from a listing that you write |

Sheets are numbered from 1, in the order that they leave the press. A comma separates sheets, so write 4050 and not 4,050. `--sheets` may be given more than once, and each adds to the others. The exit code is 1 for a bad job or listing, 2 for a bad request or a file that can't be read, and 3 if the output can't be written.

The job's file is held in memory. Cutting 400 sheets from a 750 MB job of 3.3 million took 2.3 seconds and 760 MB. Reprinting nearly all of that job took 10 seconds and 7.7 GB.

## An example

    ./recut build examples/letters.txt -o letters.job
    ./recut cut letters.job --sheets 3-4 -o again.job

```text
Spoiled: 2 of 4 sheets
Reprint: 3 sheets, with 4 pages and 2 blank backs

Sheets
  original  reprint  first page  last page
  2-4       1-3      Contract 1  Bo 1

Indivisible documents that are reprinted whole
  Contract  sheets 2-3  replaces 1 good sheet too

Good sheets to pull
  sheet 2  Contract 1  Contract 2

Fonts and forms
  font  body        v1  29 bytes
  font  body        v2  30 bytes
  font  logo        v2  22 bytes
  form  letterhead  v1  25 bytes

Paper
  tray 1  A4 white  1 sheet
  tray 2  A4 cream  2 sheets
```

## Jobs
A job is a run of records, and a listing has a line for each. Indentation, blank lines and lines that start with `#` are ignored.

| Record | Meaning |
|-|-|
| `font NAME VERSION GLYPHS…` | Defines or replaces a font |
| `form NAME VERSION FONT,FONT ARTWORK…` | Defines or replaces a background form that uses those fonts, or none for `-` |
| `load TRAY STOCK…` | Says what paper a tray holds from here on |
| `tray TRAY` | Chooses the tray, which is 1 at first |
| `sides one-sided`, `long-edge` or `short-edge` | Chooses one-sided printing, as at first, or the edge for two-sided |
| `background front FORM`, `background back FORM` | Chooses the form behind fronts or backs, or none for `-` |
| `use FONT` | Chooses the font for text |
| `document NAME…` or `indivisible NAME…`, and `end document` | Enclose pages and other documents |
| `page LABEL…`, `text TEXT…` and `end page` | Make a page |
| `new sheet` | Starts the next page on a new sheet |

The first seven may come anywhere, even inside a page, and last until they're replaced. Text uses the font as it's defined at that moment. A page's paper, its form and that form's fonts are fixed when it begins.

A page goes on the back of the page before it if that's a two-sided front with the same tray, stock and sides, and no document's start or end, or `new sheet`, comes between them. Otherwise that back stays blank.

The binary file is `PJOB`, the byte 1, each `Record` of src/job.stet in Stet's binary encoding, and a big-endian CRC-32 of all that. A reprint is a job like any other, so it can be cut again after a second jam.

## What's proved, and what's tested
The proofs take the simulated press of src/press.stet as the meaning of a job, and the decoder of Stet's `bytes` as the meaning of a record. They cover every run that doesn't panic or run out of memory. The main claims are on `Cut.of` in src/cut.stet, and src/printout.stet defines their words.

Proved:
- **The right sheets are chosen.** They're exactly the spoiled ones, and those that share an indivisible document of the job, at any depth, with a spoiled one. No `--sheets` option is left out of a cut, though reading their numbers is only tested.
- **The reprint is the original's chosen sheets, and stands alone.** Given only the reprint, a fresh press puts out each of them once, in order, and no others. Each has the same tray, stock and sides, the same front and back or blank, and the same contents of every font and form. The documents around it have the same names and kinds, and none is split, merged with a neighbor or left empty.
- **A job is cut unless it's bad or lacks one of the sheets.** It's bad if its header or checksum is wrong, a record can't be read, or the press refuses it anywhere. That damage does change the checksum is only tested, by cutting a file short and flipping each bit.
- **`cut` saves that reprint, and spares the job.** What it saves to `--out` reads back as the reprint of the file that it read, and it saves only if it finds, once the reprint is ready, that `--out` isn't that file. `build` spares its listing in the same way. Recognizing a link to the job, or a job that was moved to `--out` during the cut, is only tested. A link or a move that comes between that check and the end of the save isn't noticed.
- **The report's runs are right.** They cover just the chosen sheets, each run of the reprint is a copy of the original's run beside it, and the labels are those of its first and last pages.
- **So are its indivisible documents.** Each is one of the job's, with its true name, sheets and count of good sheets, and is reprinted whole. One that has both spoiled and good sheets is listed, or lies within one that is.
- **So are its paper count and reloads.** They're worked out from the sheets that the reprint prints. There's a count for each tray and stock, and a reload just where a tray's stock changes.

The last three stop at the functions that work out the figures. Passing the cut to those, and putting their answers into words, are only tested.

Only tested:
- That the simulated press follows the rules under "Jobs". Whole cuts of random jobs are compared with a separate, slow model, and so is which jobs are refused when a record is lost or moved.
- The report's text, with its summary and its list of fonts and forms. Every line is compared with a model's, on random jobs.
- That a reprint has no font, form or setting that it could do without.
- That a reprint is written whole or not at all, through kills, power cuts and disk failures.
- That a page costs no more time for having a large font or form, even one that the job sends again.
- That the file's format hasn't changed since the first version.
- The command line, the messages and exit codes, `build`, `show` and `sample`.

Checked on every cut, by a panic that no test has reached: each record takes at least a byte, the job's two passes agree on the number of sheets, and the gathered documents begin and end in pairs.
