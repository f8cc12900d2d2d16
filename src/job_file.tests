import codec
import ./helpers { records_of }
import ./job { Font }

fn decode(contents: [u8]) -> List<Record> {
  var records = List<Record>()
  open(contents).each_record((_, record) => records.push(record))
  records
}

fn small_job() -> List<Record> {
  [
    :load_tray(1, "A4"),
    :define_font(Frozen.of(Font { name: "body", version: 1, glyphs: [0, 255] })),
    :use_font("body"),
    :begin_page("1"),
    :text("Hello"),
    :end_page,
  ]
}

test "any records read back as they were written" (records: List<Record>) {
  expect decode(encode(records)) == records
}

// A round trip would still hold if the format changed, and a shop's existing jobs stopped reading.
test "a file from the first version, with every kind of record, keeps its meaning" {
  contents = try codec.from_hex(
    "504a4f4201c1166683df30ad8ce6e84166416701c15b3e84df30be79e6e88ef84168614166024161c2162602"
      + "424134c1ad9b02c18f15c02740c18f15c000cac18f15c0e021c286b6c0a13a4168c286b6c0167ae0c13c2141"
      + "66c10a49827720df30014164c1e6e34170c1d8f34174c0159cc04f59c09716dfcc2ebd"
  )
  records = records_of(
    "font f 1 g; form h 2 f a; load 2 A4; tray 2; sides one-sided; sides short-edge;"
      + "sides long-edge; background front h; background back -; use f; indivisible d;"
      + "page p; text t; end page; new sheet; end document"
  )
  expect decode(contents) == records
  expect encode(records) == contents
}

test "a job that's cut short anywhere is refused" {
  contents = encode(small_job())
  for size in 0..contents.size {
    expected: FileError = if size < 4 { :not_a_job } else { :damaged }
    expect decode(contents[..size]) fails error and error == expected
  }
}

test "a job with any bit flipped is refused" {
  contents = encode(small_job())
  for at in 0..contents.size {
    for bit in 0..8 {
      var damaged = copy contents
      damaged[at] ^= u8(1 << bit)
      expect decode(damaged) fails _
    }
  }
}

test "other files and later formats are told apart from damage" {
  expect decode("%PDF-1.7 and so on") fails :not_a_job
  expect decode(concat(["PJOB", [u8(2), 0, 0, 0, 0]])) fails :unknown_version(2)
}

test "an unknown record is refused, even if the checksum is right" {
  var encoder = Encoder()
  encoder.add(:new_sheet)
  encoder.contents.extend([192, 0, 0])
  expect decode(encoder.finish()) fails :bad_record(8)
}
