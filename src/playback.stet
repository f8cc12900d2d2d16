// Runs a job's file through a press.
must only panic explicitly

import ./job { Document }
import ./job_file { JobFile }
import ./layout { Layout }
import ./press { JobError, Output, Press }

// The offset is that of the record at fault, or none if the job ends too early.
pub data BadJob { offset: Int?, error: JobError }

pub fn BadJob.message(self) -> Text {
  place = if @offset is some(offset) { "byte {offset}" } else { "its end" }
  "at {place}, {@error.message()}"
}

fn each_output<E>(file: JobFile, handle: fn(Output) fails E) {
  var press = Press()
  file.each_record((offset, record) => {
    press.obey(record) catch error { fail BadJob { offset, error } }
    press.unload(handle)
  })

  press.finish() catch error { fail BadJob { offset: none, error } }
  press.unload(handle)
}

// Checks the whole job, and finds its sheets and indivisible documents.
pub fn survey(file: JobFile) -> Layout {
  var layout = Layout()
  each_output(file, output => layout.add(output))
  layout
}

// Passes on the chosen sheets, and the bounds of the documents that have any of them. Each comes
// with the number of the job's latest sheet. `chosen` has an entry for each sheet of the survey.
pub fn each_chosen<E>(file: JobFile, chosen: [Bool], handle: fn(Int, Output) fails E) {
  // These are the open documents that have had no chosen sheet yet, outermost first.
  var held_back = List<Document>(), sheet_number = 0
  each_output(file, output => match output {
    :begin_document(document) => held_back.push(document)
    :end_document => if held_back.pop() is none { handle(sheet_number, output) }
    :sheet(_) => {
      is_chosen = chosen.get(sheet_number) else panic("the survey counted every sheet")
      sheet_number += 1
      if is_chosen {
        for document in held_back { handle(sheet_number, :begin_document(document)) }
        held_back.clear()
        handle(sheet_number, output)
      }
    }
  })
}
