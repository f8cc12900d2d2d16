// Runs a job's file through a press.
must only panic explicitly

import ./job { Document, Record }
import ./job_file { JobFile }
import ./layout { Layout, layout_after, layout_is_true }
import ./printout {
  has_no_empty_document, is_excerpt, left_open, picks_one_more, shared_documents, sheets_in,
  still_open, surroundings,
}
import ./press {
  JobError, Output, Press, Sheet, press_after, printed_by, prints_nested, refusal_is_final,
}
import ./search { Search }

// The offset is that of the record at fault, or none if the job ends too early.
pub data BadJob { offset: Int?, error: JobError }

pub fn BadJob.message(self) -> Text {
  place = if @offset is some(offset) { "byte {offset}" } else { "its end" }
  "at {place}, {@error.message()}"
}

// What a job's file prints, or none if it breaks the format anywhere.
pub spec fn outputs_of(file: JobFile) -> List<Output>? { printed_by(try file.records()) }

// The outputs that a callback has been given so far, for its invariants to name.
pub type History = ProofOnly<List<Output>>

fn each_output<E>(file: JobFile, edit seen: History, handle: fn(Output) fails E) {
  proved require seen.is_empty()

  var press = Press()
  spec var obeyed: List<Record> = []
  file.each_record((offset, record) => {
    invariant file.has_before(offset, obeyed) and identical(press_after(obeyed), some(press))
    invariant seen == press.unloaded

    spec obeyed = obeyed + [record]
    proof if file.records() is some(job) { refusal_is_final(job, obeyed.size) }
    press.obey(record) catch error { fail BadJob { offset, error } }
    pass_on(edit press, edit seen, handle)
  })

  press.finish() catch error { fail BadJob { offset: none, error } }
  pass_on(edit press, edit seen, handle)
}

fn pass_on<E>(edit press: Press, edit seen: History, handle: fn(Output) fails E) {
  proved require seen == press.unloaded

  for done, output in press.outputs {
    invariant seen == press.unloaded + press.outputs[..done]

    handle(output)
    seen = proof_only(seen + [output])
  }

  press.unload()
}

// Checks the whole job, and finds its sheets and indivisible documents.
pub fn survey(file: JobFile) -> Layout {
  claim succeeds == (outputs_of(file) is not none)
  claim if succeeds and outputs_of(file) is some(outputs) { result.describes(outputs) }

  var layout = Layout(), seen: History = proof_only([])
  each_output(file, edit seen, output => {
    invariant layout_after(seen) == layout

    layout.add(output)
  })

  proof if file.records() is some(job) { prints_nested(job) }
  proof layout_is_true(seen)
  layout
}

// Checks the whole job, and finds what each of these names of pages and of documents matches.
pub fn search_for(file: JobFile, pages: [Text], documents: [Text]) -> Search {
  claim succeeds == (outputs_of(file) is not none)
  claim if succeeds and outputs_of(file) is some(outputs) {
    result.is_true() and result.added == outputs
  }

  var search = Search(pages, documents), seen: History = proof_only([])
  each_output(file, edit seen, output => {
    invariant search.is_true() and search.added == seen

    search.add(output)
  })

  search
}

// Passes on the chosen sheets, and the bounds of the documents that have any of them. Each comes
// with the number of the job's latest sheet. `chosen` has an entry for each sheet of the survey.
pub fn each_chosen<E>(file: JobFile, chosen: [Bool], handle: fn(Int, Output) fails E) {
  var picker = Picker {}, seen: History = proof_only([])
  each_output(file, edit seen, output => picker.offer(output, chosen, handle))
}

// Returns all that `each_chosen` passes on.
pub fn gather(file: JobFile, chosen: [Bool]) -> List<Output> {
  claim succeeds == (outputs_of(file) is not none)
  claim if succeeds and outputs_of(file) is some(original) { is_excerpt(result, original, chosen) }

  var picker = Picker {}, gathered = List<Output>(), seen: History = proof_only([])
  each_output(file, edit seen, output => {
    invariant picker.offered == seen and picker.has_picked(gathered, chosen)

    picker.gather(output, chosen, edit gathered)
  })

  gathered
}

// Picks the chosen sheets, and their documents' bounds, out of a job's outputs.
type Picker {
  // These are the open documents that have had no chosen sheet yet, outermost first.
  held_back: List<Document> = [],
  sheet_number: Int = 0,

  // What `gather` has offered so far.
  offered: History = proof_only([]),
}

fn Picker.offer<E>(edit self, output: Output, chosen: [Bool], handle: fn(Int, Output) fails E) {
  match output {
    :begin_document(document) => @held_back.push(document)
    :end_document => if @held_back.pop() is none { handle(@sheet_number, output) }
    :sheet(_) => {
      is_chosen = chosen.get(@sheet_number) else panic("the survey counted every sheet")
      @sheet_number += 1
      if is_chosen {
        for document in @held_back { handle(@sheet_number, :begin_document(document)) }
        @held_back.clear()
        handle(@sheet_number, output)
      }
    }
  }
}

fn Picker.gather(edit self, output: Output, chosen: [Bool], edit gathered: List<Output>) {
  claim @offered == old @offered + [output]
  claim if (old self).has_picked(old gathered, chosen) { @has_picked(gathered, chosen) }

  @offer(output, chosen, (_, passed) => gathered.push(passed))
  @offered = proof_only(@offered + [output])
  proof if output is :sheet(sheet) {
    prove if chosen[old @sheet_number] {
      gathered == old gathered + beginnings(old @held_back) + [output]
    }

    begins_documents(old gathered, old @held_back)
    fills_documents(old gathered, old @held_back, sheet)
    picks_one_more(sheets_in(old @offered), sheet, chosen)
    picks_one_more(surroundings(old @offered), left_open(old @offered), chosen)
  }
}

// ## Proof that what's gathered is an excerpt

spec fn Picker.has_picked(self, gathered: [Output], chosen: [Bool]) -> Bool {
  is_excerpt(gathered, @offered, chosen)
    and @sheet_number == sheets_in(@offered).size
    and left_open(gathered) + @held_back == left_open(@offered)
    and still_open(@offered, chosen) == left_open(gathered).size
    and still_open(gathered, []) == left_open(gathered).size
}

spec fn beginnings(documents: [Document]) -> List<Output> {
  documents.map(document => Output.begin_document(document))
}

proof fn begins_documents(before: [Output], documents: [Document]) {
  spec after = before + beginnings(documents)
  claim sheets_in(after) == sheets_in(before) and surroundings(after) == surroundings(before)
  claim left_open(after) == left_open(before) + documents
  claim shared_documents(after, []) == shared_documents(before, [])
  claim still_open(after, []) == still_open(before, [])

  if documents.size > 0 { begins_documents(before, documents[..documents.size - 1]) }
}

proof fn fills_documents(before: [Output], documents: [Document], sheet: Sheet) {
  claim if has_no_empty_document(before) {
    has_no_empty_document(before + beginnings(documents) + [Output.sheet(sheet)])
  }
}
