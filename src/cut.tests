import crc
import random
import ./helpers { random_job }
import ./job_file
import ./model { ModelSheet, model_accepts, model_reprint, model_sheets }
import ./paper { Supply }
import ./report
import ./spans { Spans }

// Two jobs have their documents at different positions, so this names each by its record, and says
// which sheet it's first seen on.
fn describe(records: [Record], sheets: [ModelSheet]) -> List<Text> {
  sheets.map(sheet => {
    documents = sheet.documents.map(at => {
      :begin_document(document) = records[at] else panic("a document begins there")
      first = sheets.find_where(other => other.documents.has(at)) else panic("this sheet has it")
      "{document} from {first}"
    })

    "{sheet.tray} {sheet.stock} {sheet.sides} {sheet.pages} in {documents}"
  })
}

// Spoils some of a job's sheets, checks the cut against the model, and returns the reprint.
fn jam(job: [Record], edit rng: random.Rng) -> List<Record> {
  spoiled = model_sheets(job).map(_ => rng.chance(0.3))
  contents = job_file.encode(job)
  cut = Cut.of(job_file.open(contents), Spans.of_marked(spoiled).list)

  printed = model_sheets(cut.records)
  expect describe(cut.records, printed) == describe(job, model_reprint(job, spoiled))

  var taken = Map<Supply, Int>()
  for sheet in printed {
    taken.increment(Supply { tray: sheet.tray, stock: sheet.stock })
  }

  expect paper.count(cut.sheets) == taken

  // No document is carried along empty.
  for at, record in cut.records {
    if record is :begin_document(_) { expect printed.any(sheet => sheet.documents.has(at)) }
  }

  cut.records
}

test "a reprint, and a reprint of that, match the model" (seed: Int) {
  var rng = random.stream(seed, 1)
  first_reprint = jam(random_job(seed), edit rng)
  _ = jam(first_reprint, edit rng)
}

// The proofs take the press's word for what a bad job is, so this gets a second opinion.
test "a job with a record lost or out of place is refused just if the model refuses it" (
  seed: Int,
) {
  var rng = random.stream(seed, 1)
  for _ in 0..10 {
    var job = random_job(rng.below(1_000_000))
    from = rng.below(job.size)
    record = copy job[from]
    job.remove_range(from, from + 1)
    if rng.chance(0.7) { job.insert(rng.below(job.size + 1), record) }

    if model_accepts(job) {
      _ = jam(job, edit rng)
    } else {
      contents = job_file.encode(job)
      expect Cut.of(job_file.open(contents), []) fails playback.BadJob { .. }
    }
  }
}

// The checksum stops most damage at the door, so this mends it to reach the code behind.
test "a job that's damaged under a good checksum is refused, or cut as it now reads" (
  seed: Int,
  position: u16,
  byte: u8,
) {
  var contents = job_file.encode(random_job(seed))
  contents.truncate(contents.size - 4)
  at = Int(position) % contents.size
  contents[at] = byte
  contents.put_be32(crc.crc32(0, contents))

  file = job_file.open(contents) catch _ { return }
  cut = Cut.of(file, [Span { first: 1, last: 1 }]) catch _ { return }
  expect report.text_of(cut, []).starts_with("Spoiled: 1 of")

  var job = List<Record>()
  file.each_record((_, record) => job.push(record))
  expect describe(cut.records, model_sheets(cut.records))
    == describe(job, model_reprint(job, cut.spoiled))
}
