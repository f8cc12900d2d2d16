test parse_record {
  "font body 2 a b"       =>
    :define_font(Frozen.of(Font { name: "body", version: 2, glyphs: ['a', ' ', 'b'] }))
  "form logo 1 a,b x"     =>
    :define_form(Frozen.of(Form { name: "logo", version: 1, fonts: ["a", "b"], artwork: ['x'] }))
  "form rules 1 -"        =>
    :define_form(Frozen.of(Form { name: "rules", version: 1, fonts: [], artwork: [] }))
  "load  2\tA4 pink"      => :load_tray(2, "A4 pink")
  "tray 2"                => :use_tray(2)
  "sides short-edge"      => :use_sides(:short_edge)
  "background back terms" => :use_background(:back, "terms")
  "background front -"    => :use_background(:front, none)
  "use body"              => :use_font("body")
  "document A letter"     => :begin_document(Document { name: "A letter", is_indivisible: false })
  "indivisible Deed"      => :begin_document(Document { name: "Deed", is_indivisible: true })
  "end document"          => :end_document
  "page Deed 1"           => :begin_page("Deed 1")
  "text Dear  Zoë,"       => :text("Dear  Zoë,")
  "end page"              => :end_page
  "new sheet"             => :new_sheet
}

test "a line that's incomplete or has too much is refused" {
  line = each(
    "font body",
    "font body one",
    "form logo 1",
    "form logo 1 a,,b",
    "load 1",
    "load 0 A4",
    "tray 1 2",
    "tray 99999999999999999999",
    "sides both",
    "background top terms",
    "background front",
    "use two words",
    "document",
    "page",
    "end",
    "new page",
    "staple",
  )
  expect parse_record(line) is none
}

test "blank lines and comments are skipped, but counted" {
  var numbers = List<Int>()
  listing = "# A job\n\n  page 1\r\nend page\nfold\n"
  expect each_record(listing, (number, _) => numbers.push(number)) fails :bad_line(5)
  expect numbers == [3, 4]
}

test "a listing that a press would refuse isn't built" {
  expect build("load 1 A4\ntray 2\npage 1") fails :refused(3, :empty_tray(2))
  expect build("document d") fails :unfinished(:unfinished_document)
}
