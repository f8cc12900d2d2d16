// Compares whole reports with ones that are worked out from the slow model, a sheet at a time.
import random
import ./helpers { random_job, records_of }
import ./job { Record }
import ./job_file
import ./model { ModelSheet, model_reprint, model_sheets }
import ./spans { Span }

fn cut_of(job: [Record], spoiled: [Bool]) -> Cut {
  var spans = List<Span>()
  for index, is_spoiled in spoiled {
    if is_spoiled { spans.push(Span { first: index + 1, last: index + 1 }) }
  }

  contents = job_file.encode(job)
  Cut.of(job_file.open(contents), spans)
}

test "runs are numbered on from each other, and an untouched document isn't listed" {
  job = records_of(
    "load 1 A4; sides long-edge; {pages("a b c d")};"
      + "indivisible Untouched; {pages("e")}; end document;"
      + "indivisible Grazed; {pages("f g h i j")}; end document; {pages("k l")};"
      + "indivisible Ruined; {pages("m n")}; end document"
  )
  expected = """
    Spoiled: 4 of 8 sheets
    Reprint: 6 sheets, with 11 pages and 1 blank back

    Sheets
      original  reprint  first page  last page
      1-2       1-2      a           d
      4-6       3-5      f           j
      8         6        m           n

    Indivisible documents that are reprinted whole
      Grazed  sheets 4-6  replaces 2 good sheets too

    Good sheets to pull
      sheet 4  f  g
      sheet 6  j  j

    Paper
      tray 1  A4  6 sheets

    """
  expect text_of(cut_of(job, [true, true, false, false, true, false, false, true]), []) == expected
}

test "a run of good sheets goes on from one indivisible document into the next" {
  job = records_of(
    "load 1 A4; sides long-edge; indivisible A; {pages("a b c")}; end document;"
      + "indivisible B; {pages("d e f")}; end document"
  )
  report = text_of(cut_of(job, [true, false, false, true]), [])
  expect report.contains("\nGood sheets to pull\n  sheets 2-3  c  e\n\n")
}

fn pages(labels: Str) -> Text {
  labels.words().map(label => "page {label}; end page").join(";")
}

test "every line of a report matches the model" (seed: Int) {
  job = random_job(seed)
  original = model_sheets(job)
  var rng = random.stream(seed, 1)
  share = each(0.1, 0.5, 0.9)
  spoiled = original.map(_ => rng.chance(share))
  reprinted = model_reprint(job, spoiled)
  cut = cut_of(job, spoiled)

  expected = expected_summary(spoiled, reprinted)
    + titled("Sheets", expected_runs(original, reprinted))
    + titled("Indivisible documents that are reprinted whole", expected_documents(job, spoiled))
    + titled("Good sheets to pull", expected_pulls(original, reprinted, spoiled))
    + titled("Fonts and forms", expected_resources(cut.records))
    + titled("Paper", expected_paper(reprinted))
    + titled("Reloads", expected_reloads(reprinted))

  expect text_of(cut, []).lines().map(line => line.words().list().join(" ")) == expected
}

fn expected_summary(spoiled: [Bool], reprinted: [ModelSheet]) -> List<Text> {
  page_count = reprinted.sum(sheet => sheet.pages.size)
  faces = reprinted.sum(sheet => if sheet.sides == :one_sided { 1 } else { 2 })
  [
    "Spoiled: {spoiled.count(is_spoiled => is_spoiled)} of {amount(spoiled.size, "sheet")}",
    "Reprint: {amount(reprinted.size, "sheet")}, with {amount(page_count, "page")} and "
      + amount(faces - page_count, "blank back"),
  ]
}

// No two pages of a random job have the same label, so a sheet can be looked up by what's on it.
fn expected_runs(original: [ModelSheet], reprinted: [ModelSheet]) -> List<Text> {
  var lines: List<Text> = ["original reprint first page last page"]
  for run in original.split_where(sheet => not reprinted.has(sheet)) {
    labels = run.flat_map(sheet => copy sheet.labels)
    last_label = labels.last() else continue
    lines.push("{place_of(run, original)} {place_of(run, reprinted)} {labels[0]} {last_label}")
  }

  lines
}

fn expected_documents(job: [Record], spoiled: [Bool]) -> List<Text> {
  original = model_sheets(job)
  var lines = List<Text>()
  for at, record in job {
    :begin_document(document) = record else continue
    inside = original.filter(sheet => outermost_indivisible(job, sheet) == at)
    good = inside.count(sheet => not spoiled[number_of(sheet, original) - 1])
    if 0 < good < inside.size {
      place = place_of(inside, original)
      lines.push("{document.name} sheets {place} replaces {amount(good, "good sheet")} too")
    }
  }

  lines
}

fn outermost_indivisible(job: [Record], sheet: ModelSheet) -> Int? {
  sheet.documents.first_where(at => job[at] is :begin_document(it) and it.is_indivisible)
}

fn expected_pulls(original: [ModelSheet], reprinted: [ModelSheet], spoiled: [Bool]) -> List<Text> {
  twice = reprinted.filter(sheet => not spoiled[number_of(sheet, original) - 1])
  var lines = List<Text>()
  for run in original.split_where(sheet => not twice.has(sheet)) {
    labels = run.flat_map(sheet => copy sheet.labels)
    last_label = labels.last() else continue
    noun = if run.size == 1 { "sheet" } else { "sheets" }
    lines.push("{noun} {place_of(run, original)} {labels[0]} {last_label}")
  }

  lines
}

fn expected_resources(reprint: [Record]) -> List<Text> {
  reprint.filter_map(record => match record {
    :define_font(it) => "font {it.name} v{it.version} {amount(it.glyphs.size, "byte")}"
    :define_form(it) => "form {it.name} v{it.version} {amount(it.artwork.size, "byte")}"
    else => none
  })
}

// A tray's stocks are listed in the order that it first feeds them.
fn expected_paper(reprinted: [ModelSheet]) -> List<Text> {
  var lines = List<Text>()
  for tray in reprinted.map(sheet => sheet.tray).sorted() {
    fed = reprinted.filter(sheet => sheet.tray == tray)
    for sheet in fed {
      needed = fed.count(other => other.stock == sheet.stock)
      _ = lines.push_unique("tray {tray} {sheet.stock} {amount(needed, "sheet")}")
    }
  }

  lines
}

fn expected_reloads(reprinted: [ModelSheet]) -> List<Text> {
  var lines = List<Text>()
  for index, sheet in reprinted {
    previous = reprinted[..index].last_where(other => other.tray == sheet.tray) else continue
    if previous.stock != sheet.stock {
      lines.push("tray {sheet.tray} {sheet.stock} before reprint sheet {index + 1}")
    }
  }

  lines
}

fn place_of(run: [ModelSheet], sheets: [ModelSheet]) -> Text {
  first = number_of(run[0], sheets)
  if run.size == 1 { "{first}" } else { "{first}-{number_of(run[run.size - 1], sheets)}" }
}

fn number_of(sheet: ModelSheet, sheets: [ModelSheet]) -> Int {
  1 + (sheets.find(sheet) else panic("it's one of the sheets"))
}

fn titled(title: Str, lines: [Text]) -> List<Text> {
  heading: List<Text> = ["", title]
  if lines.is_empty() { [] } else { heading + lines }
}

fn amount(count: Int, noun: Str) -> Text { count.with_noun(noun, "{noun}s") }
