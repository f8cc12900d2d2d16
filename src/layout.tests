import ./helpers { print_all, records_of }
import ./spans { Spans }

// In a shape, a dot is a sheet, ( ) is a document and [ ] is an indivisible one.
fn layout_of(shape: Str) -> Layout {
  lines = shape.char_list().map(char => match char {
    '.' => "page p; end page"
    '(' => "document d"
    '[' => "indivisible d"
    else => "end document"
  })

  var layout = Layout()
  for output in print_all(records_of("load 1 A4; {lines.join(";")}")) { layout.add(output) }
  layout
}

fn spans_of(text: Str) -> List<Span> {
  (Spans.read(text) else panic("a test's spans are valid")).list
}

fn reprinted(shape: Str, spoiled: Str) -> Text {
  layout = layout_of(shape)
  "{Spans.of_marked(layout.to_reprint(layout.mark(spans_of(spoiled))))}"
}

test reprinted {
  "(....)", "2-3"       => "2-3"
  ".....", "4,1-2,2"    => "1-2,4"
  ".[...].", "2"        => "2-4"
  ".[...].", "4-5"      => "2-5"
  ".[...].", "1,5"      => "1,5"
  "[..][..][..]", "3"   => "3-4"
  "[..][..][..]", "2-3" => "1-4"
  "(.[..].)", "3"       => "2-3"
  "(.[..].)", "1"       => "1"
  "[.(..).].", "2"      => "1-4"
  "[.[..].].", "2"      => "1-4"
  "[([.])()..].", "3"   => "1-3"
  ".[][()].", "1"       => "1"
}

test "a sheet past the end is refused" {
  expect reprinted("...", "2-4") fails NoSuchSheet { sheet: 4, sheet_count: 3 }
  expect reprinted("", "1") fails NoSuchSheet { sheet: 1, sheet_count: 0 }
}

fn left_of_five(asked: Str, excepted: Str) -> Text {
  layout = layout_of(".....")
  "{Spans.of_marked(layout.leave_out(layout.mark(spans_of(asked)), spans_of(excepted)))}"
}

test left_of_five {
  "1-5", "3"         => "1-2,4-5"
  "1-5", "5,1"       => "2-4"
  "1-5", "3-4,2-3,3" => "1,5"
  "1-3,2-4,3", "3"   => "1-2,4"
  "2-4", "3-5"       => "2"
  "2-3", "1,5"       => "2-3"
}

test "leaving out every marked sheet is refused, but a sheet past the end comes first" {
  expect left_of_five("2-3", each("2-3", "3,2", "1-5")) fails NoSheetsLeft {}
  expect left_of_five("2-3", each("6", "1-6")) fails NoSuchSheet { sheet: 6, sheet_count: 5 }
}
