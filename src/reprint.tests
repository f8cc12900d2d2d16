import sim
import ./helpers { print_all, random_job, records_of }

// Returns what a random job puts out, less about half of its sheets.
fn some_outputs(seed: Int) -> List<Output> {
  var kept = List<Output>()
  for output in print_all(random_job(seed)) {
    if output is not :sheet(_) or Sim.below(2) == 0 { kept.push(output) }
  }

  kept
}

test "a fresh press puts out exactly what the reprint was written for" (seed: Int) {
  outputs = some_outputs(seed)
  expect print_all(records_for(outputs)) == outputs
}

test "a reprint has no font, form or setting that it could do without" (seed: Int) {
  outputs = some_outputs(seed)
  records = records_for(outputs)
  for index, record in records {
    if record is :new_sheet { continue }  // Every blank back is marked, even if it needn't be.
    without = print_all(records[..index] + records[index + 1..]) catch _ { continue }
    expect without != outputs
  }
}

test "a blank back stays blank once the sheet that followed it is cut out" {
  original = print_all(
    records_of(
      "load 1 white; load 2 pink; sides long-edge; page a; end page;"
        + "tray 2; page b; end page; tray 1; page c; end page"
    )
  )
  expect records_for([original[0], original[2]]) == records_of(
    "load 1 white; sides long-edge; page a; end page; new sheet; page c; end page; new sheet"
  )
}

test "a font is defined again if only its glyphs changed" {
  job = records_of("load 1 A4; page a; font f 1 old; use f; text x; font f 1 new; text y; end page")
  expect records_for(print_all(job)) == job
}
