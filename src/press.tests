import ./helpers { print_all, records_of }

fn sheets_of(lines: Str) -> List<Sheet> {
  print_all(records_of("load 1 white; load 2 pink; {lines}"))
    .filter_map(output => output.as_sheet())
}

// Lays out a job in which a single letter stands for an empty page, and shows each sheet as
// front/back.
fn pairs(lines: Str) -> Text {
  expanded = lines.split(';').map(line => {
    if line.trim().size == 1 { "page {line}; end page" } else { copy line }
  })

  sheets = sheets_of(expanded.join(";"))
  sheets.map(sheet => "{sheet.front.label}/{sheet.back?.label else "-"}").join(" ")
}

test pairs {
  ""                                      => ""
  "a; b"                                  => "a/- b/-"
  "sides long-edge; a; b; c"              => "a/b c/-"
  "sides long-edge; a; new sheet; new sheet; b; c" => "a/- b/c"
  "sides long-edge; a; document x; b; document y; c; end document; d; end document; e" =>
    "a/- b/- c/- d/- e/-"
  "sides long-edge; a; tray 2; b; c"      => "a/- b/c"
  "sides long-edge; a; load 1 blue; b; c" => "a/- b/c"
  "sides long-edge; a; sides short-edge; b; c" => "a/- b/c"
  "sides long-edge; a; sides one-sided; b; c" => "a/- b/- c/-"
  "sides long-edge; a; tray 2; tray 1; load 1 white; load 2 blue; b" => "a/b"
}

test "a change of paper inside a page applies from the next page" {
  sheets = sheets_of("page a; tray 2; end page; page b; end page")
  expect sheets.map(sheet => copy sheet.paper.stock) == ["white", "pink"]
}

test "a font that's replaced inside a page applies at once, and outlasts its document" {
  sheets = sheets_of(
    "font f 1; use f; document d; page a; text x; font f 2; text y; end page; end document;"
      + "page b; text z; end page"
  )
  expect sheets.map(sheet => sheet.front.lines.map(line => line.font.version)) == [[1, 2], [2]]
}

test "each face has its own background, in the fonts that were current when its page began" {
  sheets = sheets_of(
    "sides long-edge; font f 1; form head 1 f; form terms 1 f; font f 2;"
      + "background front head; background back terms;"
      + "page a; font f 3; end page; page b; end page"
  )
  front = try sheets[0].front.background
  back = try (try sheets[0].back).background
  expect (front.form.name, front.fonts[0].version) == ("head", 2)
  expect (back.form.name, back.fonts[0].version) == ("terms", 3)
}

test "a job that breaks the format's rules is refused" {
  expect sheets_of("use f; page a; text x") fails JobError.undefined_font("f")
  expect sheets_of("form g 1 f; background front g; page a") fails JobError.undefined_font("f")
  expect sheets_of("background front g; page a") fails JobError.undefined_form("g")
  expect sheets_of("tray 3; page a") fails JobError.empty_tray(3)
  expect sheets_of("font f 1; page a; text x") fails JobError.no_font
  expect sheets_of(each("text x", "end page")) fails JobError.outside_page
  expect sheets_of("end document") fails JobError.outside_document
  expect sheets_of("document d") fails JobError.unfinished_document
}

test "a page has to end before anything that needs a new sheet" {
  next = each("", "page b", "new sheet", "document e", "end document")
  expect sheets_of("document d; page a; {next}") fails JobError.unfinished_page
}
