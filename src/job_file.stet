// The binary job file: a signature, the records, and a CRC-32 of all that comes before it.
must only panic explicitly

import bytes
import crc
import ./job { Record }

const signature = "PJOB"
const format_version: u8 = 1
const header_size = signature.size + 1
const checksum_size = 4

pub type FileError = not_a_job | unknown_version(u8) | damaged | bad_record(offset: Int)

pub fn FileError.message(self) -> Text {
  match self {
    :not_a_job => "it isn't a print job"
    :unknown_version(version) => "it's in format {version}, and only {format_version} is known"
    :damaged => "it's damaged or cut short, since its checksum is wrong"
    :bad_record(offset) => "the record at byte {offset} can't be read"
  }
}

// A file that's being written.
pub type Encoder { contents: List<u8> }

pub fn Encoder.new() -> Encoder { Encoder { contents: concat([signature, [format_version]]) } }

pub fn Encoder.add(edit self, record: Record) { bytes.encode_to(record, edit @contents) }

pub fn Encoder.finish(take self) -> List<u8> {
  var contents = take @contents
  contents.put_be32(crc.crc32(0, contents))
  contents
}

pub fn encode(records: [Record]) -> List<u8> {
  // The file reads back as it was written.
  claim records_in(result) == records

  var encoder = Encoder()
  for done, record in records {
    invariant encoder.contents == header() + spelled(records[..done])

    encoder.add(record)
  }

  proof reads_back(encoder.contents, header_size, records)
  encoder.finish()
}

// A file whose header and checksum are right. Its records are decoded one at a time, since a list
// of them would take several times the file's size.
pub type JobFile { checked: [u8] }

pub fn open(contents: [u8]) -> JobFile {
  claim succeeds == is_intact(contents)
  claim if succeeds { result.records() == records_in(contents) }

  if not contents.starts_with(signature) { fail FileError.not_a_job }
  if contents.size < header_size + checksum_size { fail FileError.damaged }

  version = contents[signature.size]
  if version != format_version { fail FileError.unknown_version(version) }

  checked = contents[..contents.size - checksum_size]
  if contents.be32(checked.size) != crc.crc32(0, checked) { fail FileError.damaged }
  JobFile { checked }
}

// Passes on each record, with its offset in the file.
pub fn JobFile.each_record<E>(self, handle: fn(Int, Record) fails E) {
  var at = header_size
  while at < @checked.size {
    offset = at
    record = bytes.try_decode_at<Record>(@checked, edit at) else fail FileError.bad_record(offset)
    if at <= offset { panic("a record takes at least a byte") }
    handle(offset, record)
  }
}

// ## The claims' words

// The records of a file, or none if it's damaged or any of them can't be read.
pub spec fn records_in(contents: [u8]) -> List<Record>? {
  if not is_intact(contents) { return none }
  records_from(contents[..contents.size - checksum_size], header_size)
}

pub spec fn JobFile.records(self) -> List<Record>? { records_from(@checked, header_size) }

// These are the records before the offset.
pub spec fn JobFile.has_before(self, offset: Int, earlier: [Record]) -> Bool {
  match records_from(@checked, offset) {
    some(rest) => @records() == earlier + rest
    none => @records() is none
  }
}

spec fn is_intact(contents: [u8]) -> Bool {
  end = contents.size - checksum_size
  end >= header_size
    and contents[..header_size] == header()
    and big_endian(contents[end..]) == crc.crc32_of(0, contents[..end])
}

spec fn header() -> [u8] { signature.bytes + [format_version] }

spec fn records_from(checked: [u8], at: Int) -> List<Record>? {
  decreases checked.size - at

  if at >= checked.size { return [] }
  (record, end) = try record_at(checked, at)
  if end <= at { return none }
  [record] + try records_from(checked, end)
}

// Returns the record at an offset, and where it ends.
fn record_at(checked: [u8], offset: Int) -> (Record, Int)? {
  var at = offset
  record = try bytes.try_decode_at<Record>(checked, edit at)
  (record, at)
}

// ## Proof that a file reads back

spec fn spelled(records: [Record]) -> [u8] { records.flat_map(record => bytes.written(record)) }

proof fn reads_back(checked: [u8], at: Int, records: [Record]) {
  require 0 <= at <= checked.size and checked[at..] == spelled(records)
  require every record in records { bytes.fits(record) }
  decreases records.size
  claim records_from(checked, at) == records

  if records.first() is some(first) {
    end = at + bytes.written(first).size
    prove spelled(records) == bytes.written(first) + spelled(records[1..])

    // The decoder gives back the first record, and stops where the next begins.
    prove record_at(checked, at) is some(found) and found.0 == first and found.1 == end
    reads_back(checked, end, records[1..])
  }
}
