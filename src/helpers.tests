import ./job { Record }
import ./listing
import ./press { Output, Press }

// Reads a listing that has semicolons in place of line breaks.
pub fn records_of(lines: Str) -> List<Record> {
  var records = List<Record>()
  listing.each_record(lines.replace(";", "\n"), (_, record) => records.push(record))
  records
}

pub fn print_all(records: [Record]) -> List<Output> {
  var press = Press()
  for record in records { press.obey(record) }
  press.finish()
  press.outputs
}
