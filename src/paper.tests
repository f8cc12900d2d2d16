import ./helpers { print_all, records_of }

// Tray 1 is reloaded twice, and the first sheet has a page on both sides.
fn mixed_sheets() -> List<Sheet> {
  page = "page p; end page"
  job = "load 1 white; load 2 white; sides long-edge; {page}; {page}; {page}; tray 2; {page};"
    + "tray 1; load 1 blue; {page}; load 1 white; {page}"
  print_all(records_of(job)).filter_map(output => output.as_sheet())
}

test "paper is counted in sheets, for each tray and stock" {
  expect count(mixed_sheets()) == Map.of_pairs([
    (Supply { tray: 1, stock: "white" }, 3),
    (Supply { tray: 2, stock: "white" }, 1),
    (Supply { tray: 1, stock: "blue" }, 1),
  ])
}

test "a tray needs reloading whenever its stock changes" {
  expect reloads(mixed_sheets()) == [
    Reload { before_sheet: 4, supply: Supply { tray: 1, stock: "blue" } },
    Reload { before_sheet: 5, supply: Supply { tray: 1, stock: "white" } },
  ]
}
