// What a name means, for claims. None of this is built into the program.
import ./press { Output, Sheet }
import ./printout { sheets_in }
import ./search { Kind }

// The first and last sheet of each place that a name matches. A page's place is its whole sheet.
pub spec fn places_called(outputs: [Output], kind: Kind, name: [u8]) -> List<(Int, Int)> {
  last = outputs.last() else return []
  before = outputs[..outputs.size - 1]
  earlier = places_called(before, kind, name)
  open = begun_in(before)
  count = sheets_in(outputs).size
  match last {
    :sheet(sheet) if kind == :page and has_page_called(name, open, sheet) =>
      earlier + [(count, count)]
    :end_document
      if kind == :document
        and open.last() is some(document)
        and document.sheets_before < count
        and is_called(name, open[..open.size - 1], document.name.bytes) =>
          earlier + [(document.sheets_before + 1, count)]
    else => earlier
  }
}

pub spec data Begun { name: Text, sheets_before: Int }

// The documents that have begun and not ended, outermost first.
pub spec fn begun_in(outputs: [Output]) -> List<Begun> {
  last = outputs.last() else return []
  open = begun_in(outputs[..outputs.size - 1])
  match last {
    :begin_document(it) => open + [Begun { name: it.name, sheets_before: sheets_in(outputs).size }]
    :end_document => open[..max(open.size - 1, 0)]
    :sheet(_) => open
  }
}

pub spec fn has_page_called(name: [u8], around: [Begun], sheet: Sheet) -> Bool {
  is_called(name, around, sheet.front.label.bytes)
    or (sheet.back is some(back) and is_called(name, around, back.label.bytes))
}

pub spec fn is_called(name: [u8], around: [Begun], own: [u8]) -> Bool {
  any left_off in 0..=around.size { name == shortened(around, own, left_off) }
}

// The full name, with this many outermost documents left off.
pub spec fn shortened(around: [Begun], own: [u8], left_off: Int) -> [u8] {
  decreases around.size - left_off

  document = around.get(left_off) else return own
  document.name.bytes + " > ".bytes + shortened(around, own, left_off + 1)
}
