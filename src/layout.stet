// Where a job's indivisible documents lie among its sheets, and so which sheets a jam costs.
must only panic explicitly

import ./press { Output }
import ./printout {
  depth, is_indivisible, is_lost, is_nested, is_open_indivisible, sheets_before, sheets_in,
}
import ./spans { Span, covers }

part proofs/layout

pub data Indivisible { name: Text, sheets: Span }

// The outermost indivisible document that has begun and not yet ended.
data OpenIndivisible { name: Text, sheets_before: Size, open_inside: Size }

// Only the outermost indivisible documents are listed, since those inside one go along with it.
pub type Layout {
  pub readonly sheet_count: Size = 0,
  pub readonly indivisibles: List<Indivisible> = [],
  open: OpenIndivisible? = none,
}
  claim every document in @indivisibles { document.sheets.last <= @sheet_count }

  // No two of them share a sheet.
  claim every later in 0..@indivisibles.size {
    every earlier in 0..later {
      @indivisibles[earlier].sheets.last < @indivisibles[later].sheets.first
    }
  }

  claim if @open is some(open) {
    every document in @indivisibles { document.sheets.last <= open.sheets_before }
  }

pub fn Layout.new() -> Layout { Layout {} }

pub fn Layout.add(edit self, output: Output) {
  match output {
    :sheet(_) => @sheet_count += 1
    :begin_document(document) => if edit @open is some(open) {
      open.open_inside += 1
    } else if document.is_indivisible {
      @open = OpenIndivisible { name: document.name, sheets_before: @sheet_count, open_inside: 0 }
    }
    :end_document => @end_document()
  }
}

fn Layout.end_document(edit self) {
  edit open = @open else return
  if open.open_inside > 0 {
    open.open_inside -= 1
    return
  }

  if open.sheets_before < @sheet_count {
    sheets = Span { first: open.sheets_before + 1, last: @sheet_count }
    @indivisibles.push(Indivisible { name: open.name, sheets })
  }

  @open = none
}

pub data NoSuchSheet { sheet: Int, sheet_count: Size }

pub fn NoSuchSheet.message(self) -> Text {
  "there's no sheet {@sheet}, since the job has {@sheet_count.with_noun("sheet", "sheets")}"
}

// Returns whether each of the job's sheets is in one of the spans. Index 0 is for sheet 1.
pub fn Layout.mark(self, spans: [Span]) -> List<Bool> {
  claim fails == spans.any(span => span.last > @sheet_count)
  claim if succeeds {
    result.size == @sheet_count and every index in 0..result.size {
      result[index] == spans.any(span => span.first <= index + 1 <= span.last)
    }
  }

  var marks = List.filled(@sheet_count, false)
  for span in spans {
    if span.last > @sheet_count {
      fail NoSuchSheet { sheet: span.last, sheet_count: @sheet_count }
    }

    marks[span.first - 1..span.last].fill(true)
  }

  marks
}

pub data NoSheetsLeft {}

// Unmarks the excepted sheets. They have to be in the job, even if they weren't marked.
pub fn Layout.leave_out(self, take marks: List<Bool>, excepted: [Span]) -> List<Bool> {
  require marks.size == @sheet_count

  claim succeeds
    == (excepted.is_empty()
      or (every span in excepted { span.last <= @sheet_count } and any index in 0..@sheet_count {
        (old marks)[index] and not covers(excepted, index + 1)
      }))

  claim if succeeds {
    result.size == @sheet_count and every index in 0..result.size {
      result[index] == ((old marks)[index] and not covers(excepted, index + 1))
    }
  }

  if excepted.is_empty() { return marks }

  for index, is_excepted in @mark(excepted) {
    if is_excepted { marks[index] = false }
  }

  if not marks.has(true) { fail NoSheetsLeft {} }
  marks
}

// Given whether each sheet was spoiled, returns whether it has to be reprinted.
pub fn Layout.to_reprint(self, spoiled: [Bool]) -> List<Bool> {
  require spoiled.size == @sheet_count

  claim result.size == @sheet_count
  claim every index in 0..@sheet_count {
    result[index]
      == (spoiled[index] or @indivisibles.any(document => {
        document.sheets.first <= index + 1 <= document.sheets.last and is_hit(document, spoiled)
      }))
  }

  // Nobody gets part of an indivisible document.
  claim every document in @indivisibles {
    every index in document.sheets.first - 1..document.sheets.last {
      result[index] == result[document.sheets.first - 1]
    }
  }

  var chosen = copy spoiled
  for document in @indivisibles {
    start = document.sheets.first - 1
    end = document.sheets.last
    if spoiled[start..end].has(true) { chosen[start..end].fill(true) }
  }

  chosen
}

pub data PartlySpoiled { document: Indivisible, good_sheets: Int }

// Returns the documents for which good sheets are reprinted too.
pub fn Layout.partly_spoiled(self, spoiled: [Bool]) -> List<PartlySpoiled> {
  require spoiled.size == @sheet_count

  claim result.map(entry => entry.document) == @indivisibles.filter(
    document => is_hit(document, spoiled) and good_in(document, spoiled) > 0
  )
  claim every entry in result { entry.good_sheets == good_in(entry.document, spoiled) }

  // Nobody throws away a document that the reprint doesn't replace.
  claim every entry in result {
    every index in entry.document.sheets.first - 1..entry.document.sheets.last {
      @to_reprint(spoiled).get(index) == true
    }
  }

  var found = List<PartlySpoiled>()
  for document in @indivisibles {
    marks = spoiled[document.sheets.first - 1..document.sheets.last]
    good_sheets = marks.count(is_spoiled => not is_spoiled)
    if marks.has(true) and good_sheets > 0 { found.push(PartlySpoiled { document, good_sheets }) }
  }

  found
}

spec fn good_in(document: Indivisible, spoiled: [Bool]) -> Int {
  if document.sheets.last > spoiled.size { return 0 }
  spoiled[document.sheets.first - 1..document.sheets.last].count(is_spoiled => not is_spoiled)
}

spec fn is_hit(document: Indivisible, spoiled: [Bool]) -> Bool {
  any index in 0..spoiled.size {
    spoiled[index] and document.sheets.first <= index + 1 <= document.sheets.last
  }
}

// ## What makes a layout true of a job

pub spec fn Layout.describes(self, outputs: [Output]) -> Bool {
  @sheet_count == sheets_in(outputs).size
    and @invents_none(outputs)
    and every end in 0..outputs.size {
      every begin in 0..end {
        if is_indivisible(outputs, begin, end) { @covers(outputs, begin, end) }
      }
    }
}

// Each listed document is one of the job's indivisible ones, with its name and just its sheets.
spec fn Layout.invents_none(self, outputs: [Output]) -> Bool {
  every listed in @indivisibles {
    any end in 0..outputs.size {
      any begin in 0..end { lies_at(listed, outputs, begin, end) }
    }
  }
}

spec fn lies_at(listed: Indivisible, outputs: [Output], begin: Int, end: Int) -> Bool {
  is_indivisible(outputs, begin, end)
    and outputs[begin] is :begin_document(document)
    and listed.name == document.name
    and listed.sheets.first == sheets_before(outputs, begin) + 1
    and listed.sheets.last == sheets_before(outputs, end)
}

// If there are any sheets between these positions, one listed document has them all.
spec fn Layout.covers(self, outputs: [Output], begin: Int, end: Int) -> Bool {
  require 0 <= begin <= end <= outputs.size

  first = sheets_before(outputs, begin) + 1
  last = sheets_before(outputs, end)
  first > last
    or any listed in @indivisibles { listed.sheets.first <= first and last <= listed.sheets.last }
}

// A new layout to which these outputs have been added.
pub spec fn layout_after(outputs: [Output]) -> Layout? {
  last = outputs.last() else return Layout()
  added(try layout_after(outputs[..outputs.size - 1]), last)
}

fn added(take layout: Layout, output: Output) -> Layout? {
  layout.add(output)
  layout
}
