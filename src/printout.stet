// Words for claims about what a press puts out. None of this is built into the program.
import ./job { Document }
import ./press { Output, Sheet }

// The excerpt has the original's chosen sheets and no others, each inside the same documents. None
// of those is split, merged with a neighbor of the same name or left empty.
pub spec fn is_excerpt(excerpt: [Output], original: [Output], chosen: [Bool]) -> Bool {
  sheets_in(excerpt) == picked(sheets_in(original), chosen)
    and surroundings(excerpt) == picked(surroundings(original), chosen)
    and shared_documents(excerpt, []) == shared_documents(original, chosen)
    and has_no_empty_document(excerpt)
}

pub spec fn sheets_in(outputs: [Output]) -> List<Sheet> {
  outputs.filter_map(output => if output is :sheet(sheet) { sheet } else { none })
}

// The items whose place is marked, each once and in order.
pub spec fn picked<T: Exact>(items: [T], marks: [Bool]) -> List<T> {
  range_list(0, items.size).filter(index => marks.get(index) == true).map(index => items[index])
}

pub proof fn picks_one_more<T: Exact>(items: [T], item: T, marks: [Bool]) {
  claim identical(
    picked(items + [item], marks),
    picked(items, marks) + if marks.get(items.size) == true { [item] } else { [] },
  )
}

// Every document that begins also ends, and none ends before it begins.
pub spec fn is_nested(outputs: [Output]) -> Bool {
  depth(outputs) == 0 and every size in 0..=outputs.size { depth(outputs[..size]) >= 0 }
}

pub spec fn depth(outputs: [Output]) -> Int {
  outputs.count(output => output is :begin_document(_))
    - outputs.count(output => output is :end_document)
}

// For each sheet, the documents around it, outermost first.
pub spec fn surroundings(outputs: [Output]) -> List<List<Document>> {
  claim result.size == sheets_in(outputs).size

  last = outputs.last() else return []
  before = outputs[..outputs.size - 1]
  if last is :sheet(_) { surroundings(before) + [left_open(before)] } else { surroundings(before) }
}

// The documents that have begun and not ended, outermost first.
pub spec fn left_open(outputs: [Output]) -> List<Document> {
  last = outputs.last() else return []
  open = left_open(outputs[..outputs.size - 1])
  match last {
    :begin_document(document) => open + [document]
    :end_document => open[..max(open.size - 1, 0)]
    :sheet(_) => open
  }
}

// For each sheet, how many documents it shares with the one before, skipping any marked false.
pub spec fn shared_documents(outputs: [Output], marks: [Bool]) -> List<Int> {
  if outputs.is_empty() { return [] }
  before = outputs[..outputs.size - 1]
  earlier = shared_documents(before, marks)
  if ends_with_sheet(outputs, marks) { earlier + [still_open(before, marks)] } else { earlier }
}

// How many of the documents around the latest sheet haven't ended.
pub spec fn still_open(outputs: [Output], marks: [Bool]) -> Int {
  if outputs.is_empty() { return 0 }
  open = left_open(outputs).size
  if ends_with_sheet(outputs, marks) { return open }
  min(open, still_open(outputs[..outputs.size - 1], marks))
}

spec fn ends_with_sheet(outputs: [Output], marks: [Bool]) -> Bool {
  outputs.last() is some(:sheet(_)) and marks.get(sheets_in(outputs).size - 1) != false
}

// Something other than its end follows each document's beginning.
pub spec fn has_no_empty_document(outputs: [Output]) -> Bool {
  every at, output in outputs {
    if output is :begin_document(_) { outputs.get(at + 1) is some(:sheet(_) | :begin_document(_)) }
  }
}

// ## What a jam costs

// The sheet was spoiled, or is in an indivisible document with one that was. Sheets count from 1.
pub spec fn is_lost(outputs: [Output], spoiled: [Bool], sheet: Int) -> Bool {
  spoiled.get(sheet - 1) == true
    or any index in 0..spoiled.size { spoiled[index] and are_bound(outputs, sheet, index + 1) }
}

// Some indivisible document, at any depth, has both of these sheets.
pub spec fn are_bound(outputs: [Output], sheet: Int, other: Int) -> Bool {
  any end in 0..outputs.size {
    any begin in 0..end {
      is_indivisible(outputs, begin, end)
        and sheets_before(outputs, begin) < sheet <= sheets_before(outputs, end)
        and sheets_before(outputs, begin) < other <= sheets_before(outputs, end)
    }
  }
}

// The outputs at these positions begin and end one indivisible document.
pub spec fn is_indivisible(outputs: [Output], begin: Int, end: Int) -> Bool {
  end < outputs.size
    and is_open_indivisible(outputs, begin, end)
    and not is_open_indivisible(outputs, begin, end + 1)
}

// An indivisible document begins at `begin`, and hasn't ended after `done` outputs.
pub spec fn is_open_indivisible(outputs: [Output], begin: Int, done: Int) -> Bool {
  0 <= begin < done <= outputs.size
    and outputs[begin] is :begin_document(document)
    and document.is_indivisible
    and every size in begin + 1..=done { depth(outputs[..size]) > depth(outputs[..begin]) }
}

pub spec fn sheets_before(outputs: [Output], at: Int) -> Int {
  require 0 <= at <= outputs.size

  outputs[..at].count(output => output is :sheet(_))
}
