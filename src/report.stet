// Tells the operator what's in a reprint, where its sheets belong and what paper it needs.
must only panic explicitly

import unicode
import ./cut { Cut }
import ./paper
import ./runs
import ./selection { Named }

pub fn text_of(cut: Cut, named: [Named]) -> Text {
  sections = [
    summary(cut),
    names(named),
    placement(cut),
    whole_documents(cut),
    good_sheets(cut),
    resources(cut),
    paper_needed(cut),
    reloads(cut),
  ]
  sections.join("")
}

fn summary(cut: Cut) -> Text {
  spoiled = cut.spoiled.count(is_spoiled => is_spoiled)
  pages = cut.sheets.size + cut.sheets.count(sheet => sheet.back is not none)
  blanks = cut.sheets.count(sheet => sheet.back is none and sheet.paper.sides != :one_sided)
  "Spoiled: {spoiled.with_commas()} of {counted(cut.layout.sheet_count, "sheet")}\n"
    + "Reprint: {counted(cut.sheets.size, "sheet")}, with {counted(pages, "page")} and "
    + "{counted(blanks, "blank back")}\n"
}

fn names(named: [Named]) -> Text {
  section("Named", named.map(name => {
    [name.option.name, name.place.full_name.text(), name.place.sheets.with_noun()]
  }))
}

fn placement(cut: Cut) -> Text {
  var rows: List<List<Text>> = [["original", "reprint", "first page", "last page"]]
  for run in runs.list(cut.chosen, cut.chosen, cut.sheets) {
    rows.push([run.original.text(), run.reprint.text(), run.first_page, run.last_page])
  }

  section("Sheets", rows)
}

fn whole_documents(cut: Cut) -> Text {
  entries = cut.layout.partly_spoiled(cut.spoiled)
  section("Indivisible documents that are reprinted whole", entries.map(entry => {
    document = entry.document
    good = counted(entry.good_sheets, "good sheet")
    [document.name, "sheets {document.sheets.text()}", "replaces {good} too"]
  }))
}

fn good_sheets(cut: Cut) -> Text {
  section("Good sheets to pull", runs.to_pull(cut.spoiled, cut.chosen, cut.sheets)
    .map(run => { [run.original.with_noun(), run.first_page, run.last_page] }))
}

fn resources(cut: Cut) -> Text {
  rows = cut.records.filter_map(record => match record {
    :define_font(font) => resource_row("font", font.name, font.version, font.glyphs)
    :define_form(form) => resource_row("form", form.name, form.version, form.artwork)
    else => none
  })

  section("Fonts and forms", rows)
}

fn resource_row(kind: Str, name: Str, version: Int, contents: [u8]) -> List<Text> {
  [kind, name, "v{version}", counted(contents.size, "byte")]
}

fn paper_needed(cut: Cut) -> Text {
  counts = paper.count(cut.sheets).entry_list().sorted_by(entry => entry.key.tray)
  section("Paper", counts.map(entry => {
    ["tray {entry.key.tray}", entry.key.stock, counted(entry.value, "sheet")]
  }))
}

fn reloads(cut: Cut) -> Text {
  section("Reloads", paper.reloads(cut.sheets).map(reload => {
    ["tray {reload.supply.tray}", reload.supply.stock, "before reprint sheet {reload.before_sheet}"]
  }))
}

// A section with no rows is left out. The table also makes the job's names safe to print.
fn section(title: Str, rows: [List<Text>]) -> Text {
  if rows.is_empty() { return "" }
  lines = unicode.format_table(rows, []).lines().map(line => "  {line}\n")
  "\n{title}\n{lines.join("")}"
}

fn counted(count: Int, noun: Str) -> Text {
  "{count.with_commas()} {noun}{if count == 1 { "" } else { "s" }}"
}
