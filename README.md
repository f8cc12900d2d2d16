# recut

A jam has spoiled some sheets in the middle of a long print run. `recut` cuts a small job that prints just those sheets again, with the fonts, background forms and paper settings that they inherited from earlier pages, and counts the paper to put in each tray.

    stet build -o recut

    ./recut sample -o mailing.job
    ./recut cut mailing.job --sheets 2950-3250,4000 -o reprint.job
    ./recut show reprint.job --sheets 1-2

| Command | What it does |
|-|-|
| `cut JOB WHICH… [--except SHEETS] -o FILE` | Writes the reprint, and prints a report of its pages, resources and paper |
| `show JOB [WHICH…] [--except SHEETS]` | Prints what lands on each sheet, with the version of each font and form |
| `sample -o FILE [--customers N] [--seed N]` | Invents a bank's mailing, of about three sheets for each customer |
| `build LISTING -o FILE` | Makes a job from a listing that you write |

These options say which sheets. They may be repeated and mixed, and they add up. `cut` needs at least one.

| Option | Its sheets |
|-|-|
| `--sheets SHEETS` | Those with these numbers, such as `120-380,402` |
| `--page NAME` | The one with that page, on either face |
| `--document NAME` | All of that document's, including its inner documents' |
| `--after NAME --before NAME` | Those strictly between the sheets with these two pages. A lone `--after` runs to the job's end, and a lone `--before` from its start. For several jams, the nth `--after` goes with the nth `--before` |

`--except SHEETS` takes sheets away from all that those add up to. It's written like `--sheets`, may be repeated, and may come anywhere among the options. With `--except` alone, `show` prints the rest of the job, and `cut` is refused.

Sheets are numbered from 1, in the order that they leave the press. A comma separates sheets, so write 4050 and not 4,050. The exit code is 1 for a bad job or listing, 2 for a bad request or a file that can't be read, and 3 if the output can't be written.

The job's file is held in memory. Cutting 400 sheets from a 750 MB job of 3.3 million took 2.3 seconds and 760 MB. By names it took 3.6 seconds and the same memory, even with 200 of them. Reprinting nearly all of that job took 10 seconds and 7.7 GB.

## An example

    ./recut build examples/letters.txt -o letters.job
    ./recut cut letters.job --sheets 3-4 -o again.job

```text
Spoiled: 2 of 4 sheets
Reprint: 3 sheets, with 4 pages and 2 blank backs

Sheets
  original  reprint  first page  last page
  2-4       1-3      Contract 1  Bo 1

Indivisible documents that are reprinted whole
  Contract  sheets 2-3  replaces 1 good sheet too

Good sheets to pull
  sheet 2  Contract 1  Contract 2

Fonts and forms
  font  body        v1  29 bytes
  font  body        v2  30 bytes
  font  logo        v2  22 bytes
  form  letterhead  v1  25 bytes

Paper
  tray 1  A4 white  1 sheet
  tray 2  A4 cream  2 sheets
```

## A jam cut by names
Take the last good sheet before the jam and the first good one after it, and give a page from each.

    ./recut build examples/vouchers.txt -o vouchers.job
    ./recut cut vouchers.job --after 'Ann > Statement > p1' --before V3 -o again.job

```text
Spoiled: 3 of 10 sheets
Reprint: 5 sheets, with 5 pages and 1 blank back

Named
  after   Ann > Statement > p1  sheet 1
  before  Ann > Vouchers > V3   sheet 5

Sheets
  original  reprint  first page  last page
  2-6       1-5      p3          V4

Indivisible documents that are reprinted whole
  Vouchers  sheets 3-6  replaces 2 good sheets too

Good sheets to pull
  sheets 5-6  V3  V4

Fonts and forms
  font  body  v1  6 bytes

Paper
  tray 1  A4 white       1 sheet
  tray 2  A5 perforated  4 sheets
```

Discard the spoiled sheets, pull the good ones that are listed, and add the reprint. That leaves one copy of every sheet.

A full name is the names of the enclosing documents, outermost first, and then the page's label or the document's own name, joined by ` > `. Quote it, or the shell will take `>` for a redirection. Outermost documents may be left off, but the rest has to be exact: `V3` and `Vouchers > V3` will do, and `Ann > V3` and `v3` won't. Documents without sheets are ignored.

A name is refused if it matches nothing, pages on several sheets or several documents. Here `Statement > p1` could be Ann's or Bo's, and the message lists up to five such matches. An `--after` or `--before` that leaves no sheets is refused too.

## Sheets that survived a jam
If some sheets from the middle of a jam are fine, leave them out by number. This reprints sheets 7, 9 and 10:

    ./recut cut vouchers.job --after V4 --except 8 -o again.job

An excepted sheet never counts as spoiled, though a row of "Named" still gives all of that name's sheets. Excepting a sheet that wasn't asked for changes nothing. An `--except` that leaves no sheets is refused, and so is a sheet past the job's end, even an excepted one.

An indivisible document is still reprinted whole if any of its other sheets is spoiled. So `--document Vouchers --except 4-5` reprints all of sheets 3-6, and lists 4-5 under "Good sheets to pull". `show` never prints an excepted sheet.

## Jobs
A job is a run of records, and a listing has a line for each. Indentation, blank lines and lines that start with `#` are ignored.

| Record | Meaning |
|-|-|
| `font NAME VERSION GLYPHS…` | Defines or replaces a font |
| `form NAME VERSION FONT,FONT ARTWORK…` | Defines or replaces a background form that uses those fonts, or none for `-` |
| `load TRAY STOCK…` | Says what paper a tray holds from here on |
| `tray TRAY` | Chooses the tray, which is 1 at first |
| `sides one-sided`, `long-edge` or `short-edge` | Chooses one-sided printing, as at first, or the edge for two-sided |
| `background front FORM`, `background back FORM` | Chooses the form behind fronts or backs, or none for `-` |
| `use FONT` | Chooses the font for text |
| `document NAME…` or `indivisible NAME…`, and `end document` | Enclose pages and other documents |
| `page LABEL…`, `text TEXT…` and `end page` | Make a page |
| `new sheet` | Starts the next page on a new sheet |

The first seven may come anywhere, even inside a page, and last until they're replaced. Text uses the font as it's defined at that moment. A page's paper, its form and that form's fonts are fixed when it begins.

A page goes on the back of the page before it if that's a two-sided front with the same tray, stock and sides, and no document's start or end, or `new sheet`, comes between them. Otherwise that back stays blank.

The binary file is `PJOB`, the byte 1, each `Record` of src/job.stet in Stet's binary encoding, and a big-endian CRC-32 of all that. A reprint is a job like any other, so it can be cut again after a second jam.

## What's proved, and what's tested
The proofs take the simulated press of src/press.stet as the meaning of a job, and the decoder of Stet's `bytes` as the meaning of a record. They cover every run that doesn't panic or run out of memory. The main claims are on `Cut.of` in src/cut.stet and `Selection.of` in src/selection.stet. src/printout.stet and src/names.stet define their words.

Proved:
- **`cut` reprints the right sheets.** A sheet counts as spoiled just if an option asks for it and `--except` doesn't give it. The reprint has every spoiled sheet, the rest of each indivisible document that has one, at any depth, and no others. So an excepted sheet is reprinted only as part of such a document.
- **A name is never guessed.** Nothing is cut if a name matches no place or more than one, or if an `--after` or `--before` leaves no sheets.
- **Names and numbers give the same reprint.** Any two cuts of the same spoiled sheets of a job give the same bytes.
- **The reprint matches the original, and stands alone.** Given only the reprint, a fresh press puts out each of those sheets once, in order, and no others. Each has the same tray, stock and sides, the same front and back or blank, and the same contents of every font and form. The documents around it have the same names and kinds, and none is split, merged with a neighbor or left empty.
- **A bad job is never cut.** It's bad if its header or checksum is wrong, a record can't be read, or the press refuses it anywhere. That damage does change the checksum is only tested, by cutting a file short and flipping each bit.
- **A reprint can be worked out for any good job,** unless a name is at fault as above, a sheet that's asked for or excepted is past the job's end, or `--except` leaves none. That the command goes on to save it, and refuses nothing else without cause, is only tested.
- **What `cut` saves to `--out` is that reprint,** of the file that it read.
- **`cut` and `build` save only if a last check finds that `--out` isn't their input.** Recognizing a link to the input, or an input that was moved to `--out` meanwhile, is only tested. The check misses a link or a move that comes after it. It also can't protect a job that's piped in, as in `cat a.job | recut cut /dev/stdin … -o a.job`, or the original job when you cut its reprint.

The report's figures are proved too, but only in the functions that work them out. Passing the cut to those, and putting their answers into words, are only tested.
- **Sheets.** The runs cover just the reprinted sheets. Each run of the reprint is a copy of the original's run beside it, and the labels are those of its first and last pages.
- **Indivisible documents.** Each is one of the job's, with its true name, sheets and count of good sheets, and is reprinted whole. One that has both spoiled and good sheets is listed, or lies within one that is.
- **Good sheets to pull.** Discarding the spoiled sheets, pulling those and adding the reprint leaves exactly one copy of every sheet. The runs are in order and as long as they can be, with the labels of their first and last pages.
- **Paper and reloads.** Each tray and stock's count is the number of the reprint's sheets that use it. There's a reload just where a tray's stock changes during the reprint.

Only tested:
- That the simulated press follows the rules under "Jobs". Whole cuts of random jobs are compared with a separate, slow model, and so is which jobs are refused when a record is lost or moved.
- The report's text, with its summary and its list of fonts and forms. Every line is compared with a model's on random jobs, except for "Named", which has examples.
- The full names that the report and the messages give, and which five matches an ambiguous name lists. They're compared with a model's, on random jobs with confusing names.
- That a reprint has no font, form or setting that it could do without.
- That a reprint is written whole or not at all, through kills, power cuts and disk failures.
- That a page costs no more time for having a large font or form, even one that the job sends again.
- That the file's format hasn't changed since the first version.
- Reading the command line, the messages and exit codes, `show`, `sample` and the rest of `build`.

Checked on every cut, by a panic that no test has reached: each record takes at least a byte, the passes that count and gather the sheets agree on their number, each name was searched for, and documents begin and end in pairs.
