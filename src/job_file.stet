// The binary job file: a signature, the records, and a CRC-32 of all that comes before it.
must only panic explicitly

import bytes
import crc
import ./job { Record }

const signature = "PJOB"
const format_version: u8 = 1
const header_size = signature.size + 1
const checksum_size = 4

pub type FileError = not_a_job | unknown_version(u8) | damaged | bad_record(offset: Int)

pub fn FileError.message(self) -> Text {
  match self {
    :not_a_job => "it isn't a print job"
    :unknown_version(version) => "it's in format {version}, and only {format_version} is known"
    :damaged => "it's damaged or cut short, since its checksum is wrong"
    :bad_record(offset) => "the record at byte {offset} can't be read"
  }
}

// A file that's being written.
pub type Encoder { contents: List<u8> }

pub fn Encoder.new() -> Encoder { Encoder { contents: concat([signature, [format_version]]) } }

pub fn Encoder.add(edit self, record: Record) { bytes.encode_to(record, edit @contents) }

pub fn Encoder.finish(take self) -> List<u8> {
  var contents = take @contents
  contents.put_be32(crc.crc32(0, contents))
  contents
}

pub fn encode(records: [Record]) -> List<u8> {
  var encoder = Encoder()
  for record in records { encoder.add(record) }
  encoder.finish()
}

// A file whose header and checksum are right. Its records are decoded one at a time, since a list
// of them would take several times the file's size.
pub type JobFile { checked: [u8] }

pub fn open(contents: [u8]) -> JobFile {
  if not contents.starts_with(signature) { fail FileError.not_a_job }
  if contents.size < header_size + checksum_size { fail FileError.damaged }

  version = contents[signature.size]
  if version != format_version { fail FileError.unknown_version(version) }

  checked = contents[..contents.size - checksum_size]
  if contents.be32(checked.size) != crc.crc32(0, checked) { fail FileError.damaged }
  JobFile { checked }
}

// Passes on each record, with its offset in the file.
pub fn JobFile.each_record<E>(self, handle: fn(Int, Record) fails E) {
  var at = header_size
  while at < @checked.size {
    offset = at
    record = bytes.try_decode_at<Record>(@checked, edit at) else fail FileError.bad_record(offset)
    handle(offset, record)
  }
}
