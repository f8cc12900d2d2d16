// Proves that counting the chosen sheets before one gives its place in the reprint.
part of runs

proof fn counts_stretch(chosen: [Bool], start: Int, end: Int, mark: Bool) {
  require 0 <= start <= end <= chosen.size and every at in start..end { chosen[at] == mark }
  decreases end
  claim count_chosen(chosen, end)
    == count_chosen(chosen, start) + if mark { end - start } else { 0 }

  if start < end { counts_stretch(chosen, start, end - 1, mark) }
}

proof fn finds_picked(original: [Sheet], chosen: [Bool]) {
  require original.size <= chosen.size
  decreases original.size
  claim picked(original, chosen).size == count_chosen(chosen, original.size)
  claim every index, sheet in original {
    if chosen[index] {
      picked(original, chosen).get(count_chosen(chosen, index)) == sheet
    }
  }

  if original.last() is some(last) {
    finds_picked(original[..original.size - 1], chosen)
    picks_one_more(original[..original.size - 1], last, chosen)
  }
}

proof fn run_is_a_copy(run: Run, original: [Sheet], chosen: [Bool]) {
  require original.size == chosen.size and run.is_numbered_by(chosen)
  claim run.reprint.last <= picked(original, chosen).size
  claim sheets_at(picked(original, chosen), run.reprint) == sheets_at(original, run.original)

  finds_picked(original, chosen)
  start = run.original.first - 1
  counts_stretch(chosen, start, run.original.last, true)
  prove every offset in 0..run.original.last - start {
    picked(original, chosen).get(run.reprint.first - 1 + offset) == original[start + offset]
  }
}

proof fn swaps_like_for_like(runs: [Run], original: [Sheet], chosen: [Bool]) {
  require original.size == chosen.size and every run in runs { run.is_numbered_by(chosen) }
  claim every run in runs {
    run.reprint.last <= picked(original, chosen).size
      and sheets_at(picked(original, chosen), run.reprint) == sheets_at(original, run.original)
  } by {
    run_is_a_copy(run, original, chosen)
  }
}
