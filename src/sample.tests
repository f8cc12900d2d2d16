import ./playback

test "a sample is a valid job, with a sheet or more for each customer" (customers: u8, seed: Int) {
  contents = build(customers, seed)
  expect playback.survey(job_file.open(contents)).sheet_count >= customers
}

test "the seed decides the job" {
  expect build(5, 1) == build(5, 1) and build(5, 1) != build(5, 2)
}

test "a sample has indivisible documents, and replaces fonts and forms" {
  contents = build(2_000, 1)
  file = job_file.open(contents)
  expect playback.survey(file).indivisibles.size > 100

  var replaces_font = false, replaces_form = false
  file.each_record((_, record) => {
    if record is :define_font(font) and font.version > 1 { replaces_font = true }
    if record is :define_form(form) and form.version > 1 { replaces_form = true }
  })

  expect replaces_font and replaces_form
}
