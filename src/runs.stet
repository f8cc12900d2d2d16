// Where a reprint's sheets belong in the original's stack.
must only panic explicitly

import ./press { Sheet }
import ./printout { picked, picks_one_more }
import ./spans { Span, Spans, are_apart }

part proofs/runs

// An unbroken run of the original's sheets, and the sheets of the reprint that replace it.
pub data Run { original: Span, reprint: Span, first_page: Text, last_page: Text }

// Returns the runs of the wanted sheets, which are some or all of the chosen ones. Both lists have
// an entry for each sheet of the original, and `sheets` are the reprint's.
pub fn list(wanted: [Bool], chosen: [Bool], sheets: [Sheet]) -> List<Run> {
  proved require are_among(wanted, chosen)

  claim result.map(run => run.original) == Spans.of_marked(wanted).list
  claim every run in result { run.is_numbered_by(chosen) and run.is_labeled_by(sheets) }

  // An operator who follows the report swaps each sheet for a copy of that very sheet.
  claim every original: List<Sheet> {
    if original.size == chosen.size and sheets == picked(original, chosen) {
      every run in result {
        sheets_at(sheets, run.reprint) == sheets_at(original, run.original)
      }
    }
  }

  if sheets.size != chosen.count(is_chosen => is_chosen) {
    panic("every chosen sheet was gathered")
  }

  var runs = List<Run>(), done = 0
  spans = Spans.of_marked(wanted).list
  for index, original in spans {
    invariant done == count_chosen(chosen, if index == 0 { 0 } else { spans[index - 1].last })
    invariant every run in runs { run.is_numbered_by(chosen) and run.is_labeled_by(sheets) }

    gap = if index == 0 { 0 } else { spans[index - 1].last }
    done += chosen[gap..original.first - 1].count(is_chosen => is_chosen)
    proof counts_stretch(chosen, original.first - 1, original.last, true)

    reprint = Span { first: done + 1, last: done + (original.last - original.first) + 1 }
    first = sheets[reprint.first - 1]
    last = sheets[reprint.last - 1]
    last_page = (last.back else last.front).label
    runs.push(Run { original, reprint, first_page: first.front.label, last_page })
    done = reprint.last
  }

  prove every original: List<Sheet> {
    if original.size == chosen.size and sheets == picked(original, chosen) {
      every run in runs {
        sheets_at(sheets, run.reprint) == sheets_at(original, run.original)
      }
    }
  } by {
    swaps_like_for_like(runs, original, chosen)
  }

  runs
}

// Returns the runs of good sheets that the reprint replaces.
pub fn to_pull(spoiled: [Bool], chosen: [Bool], sheets: [Sheet]) -> List<Run> {
  proved require are_among(spoiled, chosen)

  // Discarding the spoiled sheets, pulling these and adding the reprint leaves one of every sheet.
  claim every index in 0..chosen.size {
    pulled = result.count(run => run.original.first <= index + 1 <= run.original.last)
    (if spoiled[index] { 0 } else { 1 }) - pulled + (if chosen[index] { 1 } else { 0 }) == 1
  }

  // The runs are as long as they can be, are in order, and can be found by their labels.
  claim are_apart(result.map(run => run.original))
  claim every run in result { run.is_numbered_by(chosen) and run.is_labeled_by(sheets) }

  list(List.filled_by(chosen.size, index => chosen[index] and not spoiled[index]), chosen, sheets)
}

// ## The claims' words

pub spec fn are_among(marks: [Bool], chosen: [Bool]) -> Bool {
  marks.size == chosen.size and every index, is_marked in marks {
    if is_marked { chosen[index] }
  }
}

spec fn Run.is_numbered_by(self, chosen: [Bool]) -> Bool {
  @original.last <= chosen.size
    and @reprint.first == count_chosen(chosen, @original.first - 1) + 1
    and @reprint.last == count_chosen(chosen, @original.last)
    and every index in @original.first - 1..@original.last { chosen[index] }
}

spec fn Run.is_labeled_by(self, sheets: [Sheet]) -> Bool {
  @reprint.last <= sheets.size
    and @first_page == sheets[@reprint.first - 1].front.label
    and @last_page == match sheets[@reprint.last - 1].back {
      some(back) => back.label
      none => sheets[@reprint.last - 1].front.label
    }
}

spec fn count_chosen(chosen: [Bool], end: Int) -> Int {
  require 0 <= end <= chosen.size

  chosen[..end].count(is_chosen => is_chosen)
}

spec fn sheets_at(sheets: [Sheet], span: Span) -> [Sheet] {
  require span.last <= sheets.size

  sheets[span.first - 1..span.last]
}
