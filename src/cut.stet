// Cuts a reprint from a job, in two passes: one to find the sheets, and one to gather them.
must only panic explicitly

import ./job { Record }
import ./job_file { JobFile }
import ./layout { Layout, chooses_lost_sheets }
import ./playback { outputs_of }
import ./press { Sheet, printed_by }
import ./printout { is_excerpt, is_lost, sheets_in }
import ./reprint
import ./spans { Span, covers }

pub data Cut {
  layout: Layout,

  // These have an entry for each sheet of the original.
  spoiled: List<Bool>,
  chosen: List<Bool>,

  // The reprint, and the sheets that it prints.
  records: List<Record>,
  sheets: List<Sheet>,
}
  where spoiled.size == layout.sheet_count,
    chosen.size == spoiled.size,
    every index in 0..spoiled.size {
      if spoiled[index] { chosen[index] }
    }

pub fn Cut.of(file: JobFile, asked: [Span], excepted: [Span] = []) -> Cut {
  // A cut is refused only if the job is bad or lacks one of the sheets, or all of them are
  // excepted.
  claim succeeds
    == (outputs_of(file) is some(original)
      and every span in asked { span.last <= sheets_in(original).size }
      and every span in excepted { span.last <= sheets_in(original).size }
      and (excepted.is_empty()
        or any index in 0..sheets_in(original).size { is_left(asked, excepted, index + 1) }))

  // On a fresh press, the reprint gives the original's chosen sheets, each once and in order. A
  // sheet is its paper, its front and its back or blank, with the whole of every font and form.
  claim if succeeds {
    outputs_of(file) is some(original)
      and printed_by(result.records) is some(printed)
      and is_excerpt(printed, original, result.chosen)
  }

  // A sheet is chosen just if it was spoiled, or shares an indivisible document with one that was.
  claim if succeeds and outputs_of(file) is some(original) {
    result.chosen.size == sheets_in(original).size and every index, is_chosen in result.chosen {
      is_chosen == is_lost(original, result.spoiled, index + 1)
    }
  }

  // An excepted sheet never counts as spoiled, and nor does one that wasn't asked for.
  claim if succeeds {
    every index, is_spoiled in result.spoiled { is_spoiled == is_left(asked, excepted, index + 1) }
  }

  // Every other sheet that was asked for is reprinted.
  claim if succeeds {
    every sheet: Int {
      if covers(asked, sheet) {
        covers(excepted, sheet) or result.chosen.get(sheet - 1) == true
      }
    }
  }

  // The indivisible documents that the report may name are the job's own.
  claim if succeeds and outputs_of(file) is some(original) { result.layout.describes(original) }

  // The sheets are chosen by the layout's rules, from the spans that were asked for.
  claim if succeeds {
    result.spoiled == result.layout.leave_out(result.layout.mark(asked), excepted)
      and result.chosen == result.layout.to_reprint(result.spoiled)
  }

  // The reprint depends on nothing but the job and the chosen sheets.
  claim if succeeds {
    result.records == reprint.records_for(playback.gather(file, result.chosen))
  }

  // The report, and so the paper count, is made from the sheets that the reprint really prints.
  claim if succeeds {
    printed_by(result.records) is some(printed) and result.sheets == sheets_in(printed)
  }

  layout = playback.survey(file)
  spoiled = layout.leave_out(layout.mark(asked), excepted)
  chosen = layout.to_reprint(spoiled)
  proof if outputs_of(file) is some(original) {
    prove every index in 0..chosen.size {
      chosen[index] == is_lost(original, spoiled, index + 1)
    } by {
      chooses_lost_sheets(layout, original, spoiled, index)
    }
  }

  outputs = playback.gather(file, chosen)
  records = reprint.records_for(outputs) catch _ {
    panic("what a press put out can be put out again")
  }

  Cut { layout, spoiled, chosen, records, sheets: outputs.filter_map(output => output.as_sheet()) }
}

spec fn is_left(asked: [Span], excepted: [Span], sheet: Int) -> Bool {
  covers(asked, sheet) and not covers(excepted, sheet)
}

// A reprint depends only on which sheets were spoiled, so names give the same one as numbers.
pub proof fn same_sheets_give_same_reprint(
  file: JobFile,
  a: [Span],
  a_excepted: [Span],
  b: [Span],
  b_excepted: [Span],
) {
  require every sheet: Int {
    is_left(a, a_excepted, sheet) == is_left(b, b_excepted, sheet)
  }

  claim if Cut.of(file, a, a_excepted) returns one and Cut.of(file, b, b_excepted) returns other {
    one.spoiled == other.spoiled
      and one.chosen == other.chosen
      and job_file.encode(one.records) == job_file.encode(other.records)
  }
}
