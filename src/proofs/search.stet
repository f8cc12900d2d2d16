// Proves that a search counts just the places that each name matches.
part of search

// What the search has found is right for the outputs that were added to it.
pub spec fn Search.is_true(self) -> Bool { @describes(@added) }

spec fn Search.describes(self, outputs: [Output]) -> Bool {
  @sheet_count == sheets_in(outputs).size
    and as_begun(@open) == begun_in(outputs)
    and is_up_to_date(@pages, outputs, :page)
    and is_up_to_date(@documents, outputs, :document)
}

spec fn is_up_to_date(index: Index, outputs: [Output], kind: Kind) -> Bool {
  has_every_tail(index.keys()) and every at in 0..index.size {
    index.value_at(at).agree_with(places_called(outputs, kind, index.key_at(at).bytes))
  }
}

pub spec fn Matches.agree_with(self, places: [(Int, Int)]) -> Bool {
  @count == places.size
    and @listed.size == min(places.size, 5)
    and every place in @listed { places.has((place.sheets.first, place.sheets.last)) }
}

// Each of the found names has one more match, on these sheets, and the others are as they were.
spec fn has_gained(index: Index, before: Index, found: [Int], sheets: Span) -> Bool {
  index.size == before.size and index.keys() == before.keys() and every at in 0..index.size {
    if found.has(at) {
      index.value_at(at).are_one_more(before.value_at(at), sheets)
    } else {
      identical(index.value_at(at), before.value_at(at))
    }
  }
}

spec fn Matches.are_one_more(self, before: Matches, sheets: Span) -> Bool {
  @count == before.count + 1
    and @listed.size == min(before.listed.size + 1, 5)
    and every place in @listed {
      place.sheets == sheets or before.listed.any(it => it.sheets == place.sheets)
    }
}

spec fn as_begun(open: [OpenDocument]) -> List<Begun> {
  open.map(document => Begun { name: document.name.own, sheets_before: document.sheets_before })
}

spec fn has_every_tail(names: [Str]) -> Bool {
  every name in names { has_tails_of(names, name.bytes) }
}

spec fn has_tails_of(names: [Str], name: [u8]) -> Bool {
  every at in 0..name.size {
    if is_separator_at(name, at) { is_among(names, name[at + 3..]) }
  }
}

spec fn is_separator_at(name: [u8], at: Int) -> Bool {
  0 <= at
    and at + 3 <= name.size
    and name[at] == ' '
    and name[at + 1] == '>'
    and name[at + 2] == ' '
}

spec fn is_among(names: [Str], name: [u8]) -> Bool {
  any other in names { other.bytes == name }
}

spec fn is_end_of(tail: [u8], name: [u8]) -> Bool {
  tail.size <= name.size and tail == name[name.size - tail.size..]
}

// A search misses nothing by stopping at the first form of a name that isn't in the index.
proof fn lacks_longer_forms(names: [Str], around: [Begun], own: [u8], left_off: Int) {
  require 0 <= left_off <= around.size
  decreases left_off
  claim if has_every_tail(names) and not is_among(names, shortened(around, own, left_off)) {
    every fewer in 0..=left_off { not is_among(names, shortened(around, own, fewer)) }
  }

  if left_off > 0 { lacks_longer_forms(names, around, own, left_off - 1) }
}
