import ./job { Font }

fn decode(contents: [u8]) -> List<Record> {
  var records = List<Record>()
  open(contents).each_record((_, record) => records.push(record))
  records
}

fn small_job() -> List<Record> {
  [
    :load_tray(1, "A4"),
    :define_font(Frozen.of(Font { name: "body", version: 1, glyphs: [0, 255] })),
    :use_font("body"),
    :begin_page("1"),
    :text("Hello"),
    :end_page,
  ]
}

test "any records read back as they were written" (records: List<Record>) {
  expect decode(encode(records)) == records
}

test "a job that's cut short anywhere is refused" {
  contents = encode(small_job())
  for size in 0..contents.size {
    expected: FileError = if size < 4 { :not_a_job } else { :damaged }
    expect decode(contents[..size]) fails error and error == expected
  }
}

test "a job with any bit flipped is refused" {
  contents = encode(small_job())
  for at in 0..contents.size {
    for bit in 0..8 {
      var damaged = copy contents
      damaged[at] ^= u8(1 << bit)
      expect decode(damaged) fails _
    }
  }
}

test "other files and later formats are told apart from damage" {
  expect decode("%PDF-1.7 and so on") fails :not_a_job
  expect decode(concat(["PJOB", [u8(2), 0, 0, 0, 0]])) fails :unknown_version(2)
}

test "an unknown record is refused, even if the checksum is right" {
  var encoder = Encoder()
  encoder.add(:new_sheet)
  encoder.contents.extend([192, 0, 0])
  expect decode(encoder.finish()) fails :bad_record(8)
}
