import ./helpers { print_all, records_of }
import ./spans { Spans }

// In a shape, a dot is a sheet, ( ) is a document and [ ] is an indivisible one.
fn layout_of(shape: Str) -> Layout {
  lines = shape.char_list().map(char => match char {
    '.' => "page p; end page"
    '(' => "document d"
    '[' => "indivisible d"
    else => "end document"
  })

  var layout = Layout()
  for output in print_all(records_of("load 1 A4; {lines.join(";")}")) { layout.add(output) }
  layout
}

fn reprinted(shape: Str, spoiled: Str) -> Text {
  layout = layout_of(shape)
  spans = Spans.read(spoiled) else panic("a test's spans are valid")
  "{Spans.of_marked(layout.to_reprint(layout.mark(spans.list)))}"
}

test reprinted {
  "(....)", "2-3"       => "2-3"
  ".....", "4,1-2,2"    => "1-2,4"
  ".[...].", "2"        => "2-4"
  ".[...].", "4-5"      => "2-5"
  ".[...].", "1,5"      => "1,5"
  "[..][..][..]", "3"   => "3-4"
  "[..][..][..]", "2-3" => "1-4"
  "(.[..].)", "3"       => "2-3"
  "(.[..].)", "1"       => "1"
  "[.(..).].", "2"      => "1-4"
  "[.[..].].", "2"      => "1-4"
  "[([.])()..].", "3"   => "1-3"
  ".[][()].", "1"       => "1"
}

test "a sheet past the end is refused" {
  expect reprinted("...", "2-4") fails NoSuchSheet { sheet: 4, sheet_count: 3 }
  expect reprinted("", "1") fails NoSuchSheet { sheet: 1, sheet_count: 0 }
}
