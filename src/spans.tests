test "single sheets and runs are read in the order given" {
  spans = try Spans.read("402, 120-380,7-7")
  expect spans.list.map(span => (span.first, span.last)) == [(402, 402), (120, 380), (7, 7)]
  expect "{spans}" == "402,120-380,7"
}

test "anything else is refused" {
  text = each("", "0", "0-4", "5-3", "1-", "-1", "1,", "1-2-3", "+1", "1 2", "99999999999999999999")
  expect Spans.read(text) is none
}

test "marked sheets become the fewest spans that cover them" (marks: List<Bool>) {
  list = Spans.of_marked(marks).list
  for sheet in 1..=marks.size + 1 {
    expect list.any(span => span.has(sheet)) == (marks.get(sheet - 1) == true)
  }

  for index in 1..list.size { expect list[index - 1].last + 1 < list[index].first }
}
