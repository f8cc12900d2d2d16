// Runs a job's file through a press.
must only panic explicitly

import ./job { Document, Record }
import ./job_file { JobFile }
import ./layout { Layout }
import ./press { JobError, Output, Press, press_after, printed_by, refusal_is_final }

// The offset is that of the record at fault, or none if the job ends too early.
pub data BadJob { offset: Int?, error: JobError }

pub fn BadJob.message(self) -> Text {
  place = if @offset is some(offset) { "byte {offset}" } else { "its end" }
  "at {place}, {@error.message()}"
}

// What a job's file prints, or none if it breaks the format anywhere.
pub spec fn outputs_of(file: JobFile) -> List<Output>? { printed_by(try file.records()) }

// The outputs that a callback has been given so far, for its invariants to name.
pub type History = ProofOnly<List<Output>>

fn each_output<E>(file: JobFile, edit seen: History, handle: fn(Output) fails E) {
  proved require seen.is_empty()

  var press = Press()
  spec var obeyed: List<Record> = []
  file.each_record((offset, record) => {
    invariant file.has_before(offset, obeyed) and identical(press_after(obeyed), some(press))
    invariant seen == press.unloaded

    spec obeyed = obeyed + [record]
    proof if file.records() is some(job) { refusal_is_final(job, obeyed.size) }
    press.obey(record) catch error { fail BadJob { offset, error } }
    pass_on(edit press, edit seen, handle)
  })

  press.finish() catch error { fail BadJob { offset: none, error } }
  pass_on(edit press, edit seen, handle)
}

fn pass_on<E>(edit press: Press, edit seen: History, handle: fn(Output) fails E) {
  proved require seen == press.unloaded

  for done, output in press.outputs {
    invariant seen == press.unloaded + press.outputs[..done]

    handle(output)
    seen = proof_only(seen + [output])
  }

  press.unload()
}

// Checks the whole job, and finds its sheets and indivisible documents.
pub fn survey(file: JobFile) -> Layout {
  claim succeeds == (outputs_of(file) is not none)
  claim if succeeds and outputs_of(file) is some(outputs) {
    result.sheet_count == outputs.count(output => output is :sheet(_))
  }

  var layout = Layout(), seen: History = proof_only([])
  each_output(file, edit seen, output => {
    invariant layout.sheet_count == seen.count(it => it is :sheet(_))

    layout.add(output)
  })

  layout
}

// Passes on the chosen sheets, and the bounds of the documents that have any of them. Each comes
// with the number of the job's latest sheet. `chosen` has an entry for each sheet of the survey.
pub fn each_chosen<E>(file: JobFile, chosen: [Bool], handle: fn(Int, Output) fails E) {
  // These are the open documents that have had no chosen sheet yet, outermost first.
  var held_back = List<Document>(), sheet_number = 0
  var seen: History = proof_only([])
  each_output(file, edit seen, output => match output {
    :begin_document(document) => held_back.push(document)
    :end_document => if held_back.pop() is none { handle(sheet_number, output) }
    :sheet(_) => {
      is_chosen = chosen.get(sheet_number) else panic("the survey counted every sheet")
      sheet_number += 1
      if is_chosen {
        for document in held_back { handle(sheet_number, :begin_document(document)) }
        held_back.clear()
        handle(sheet_number, output)
      }
    }
  })
}
