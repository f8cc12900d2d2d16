// Proves that a layout lists a job's true indivisible documents, by induction on its outputs.
part of layout

pub proof fn layout_is_true(outputs: [Output]) {
  require is_nested(outputs)
  claim if layout_after(outputs) is some(layout) { layout.describes(outputs) }

  counts_sheets(outputs)
  stays_up_to_date(outputs, outputs.size)

  // Every document has ended by now, so none is still waiting to be listed.
  prove outermost_open(outputs, outputs.size) is none
}

// A sheet that a true layout chooses is one that the jam costs, and the other way round.
pub proof fn chooses_lost_sheets(layout: Layout, outputs: [Output], spoiled: [Bool], index: Int) {
  require layout.describes(outputs) and 0 <= index < spoiled.size
  claim is_lost(outputs, spoiled, index + 1)
    == (spoiled[index] or layout.indivisibles.any(document => {
      document.sheets.first <= index + 1 <= document.sheets.last and is_hit(document, spoiled)
    }))
}

proof fn counts_sheets(outputs: [Output]) {
  claim sheets_in(outputs).size == sheets_before(outputs, outputs.size)

  if outputs.size > 0 { counts_sheets(outputs[..outputs.size - 1]) }
}

// Where the outermost indivisible document that's open after `done` outputs began.
spec fn outermost_open(outputs: [Output], done: Int) -> Int? {
  require 0 <= done <= outputs.size
  claim if result is some(begin) { is_open_indivisible(outputs, begin, done) }
  claim every begin in 0..done {
    if is_open_indivisible(outputs, begin, done) { result is some(first) and first <= begin }
  }

  if done == 0 { return none }
  begin = outermost_open(outputs, done - 1) else (done - 1)
  if is_open_indivisible(outputs, begin, done) { begin } else { none }
}

spec fn Layout.tracks_open(self, outputs: [Output], done: Int) -> Bool {
  require 0 <= done <= outputs.size

  @sheet_count == sheets_before(outputs, done) and match outermost_open(outputs, done) {
    none => @open is none
    some(begin) => @open is some(open)
      and outputs[begin] is :begin_document(document)
      and open.name == document.name
      and open.sheets_before == sheets_before(outputs, begin)
      and open.open_inside == depth(outputs[..done]) - depth(outputs[..begin]) - 1
  }
}

// Every indivisible document that has ended is covered, unless one around it is still open.
spec fn Layout.misses_none(self, outputs: [Output], done: Int) -> Bool {
  require 0 <= done <= outputs.size

  every end in 0..done {
    every begin in 0..end {
      if is_indivisible(outputs, begin, end) {
        @covers(outputs, begin, end)
          or (outermost_open(outputs, done) is some(first) and first <= begin)
      }
    }
  }
}

proof fn stays_up_to_date(outputs: [Output], done: Int) {
  require 0 <= done <= outputs.size
  claim if layout_after(outputs[..done]) is some(layout) {
    layout.tracks_open(outputs, done)
      and layout.invents_none(outputs)
      and layout.misses_none(outputs, done)
  }

  if done > 0 {
    at = done - 1
    stays_up_to_date(outputs, at)
    if layout_after(outputs[..at]) is some(before) and added(before, outputs[at]) is some(after) {
      keeps_missing_none(before, after, outputs, at)
    }
  }
}

// When the outermost document ends, its entry covers all those that were inside it.
proof fn keeps_missing_none(before: Layout, after: Layout, outputs: [Output], at: Int) {
  require 0 <= at < outputs.size and added(before, outputs[at]) == after
  require before.tracks_open(outputs, at) and before.misses_none(outputs, at)
  claim after.misses_none(outputs, at + 1)

  prove before.indivisibles.is_prefix_of(after.indivisibles)

  if outermost_open(outputs, at) is some(first) and outermost_open(outputs, at + 1) is none {
    prove outputs[at] is :end_document
    prove after.covers(outputs, first, at)
    prove every end in 0..=at {
      every begin in first..end { after.covers(outputs, begin, end) }
    }
  }
}
