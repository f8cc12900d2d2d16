// Runs of sheets, as an operator writes them: 120-380,402. Sheets are numbered from 1.
must only panic explicitly

pub data Span { first: Int, last: Int } where 1 <= first <= last

pub fn Span.has(self, sheet: Int) -> Bool { @first <= sheet <= @last }

pub fn Span.text(self) -> Text {
  if @first == @last { "{@first}" } else { "{@first}-{@last}" }
}

pub fn Span.with_noun(self) -> Text {
  if @first == @last { "sheet {@text()}" } else { "sheets {@text()}" }
}

// The spans may overlap, and come in any order.
pub data Spans { list: List<Span> }

pub Spans is Shown, FromText {
  misfit = "has to be sheet numbers from 1, such as 120-380,402"

  fn text(self) -> Text { @list.map(span => span.text()).join(",") }

  fn read(text: Str) -> Spans? {
    var list = List<Span>()
    for part in text.split(',') { list.push(try parse_span(part)) }
    Spans { list }
  }
}

fn parse_span(text: Str) -> Span? {
  (before, after) = text.cut('-')
  first = try before.trim().parse_digits(10)
  last = try (after else before).trim().parse_digits(10)
  if 1 <= first <= last { Span { first, last } } else { none }
}

pub fn Spans.joined(groups: [Spans]) -> Spans {
  Spans { list: groups.flat_map(group => copy group.list) }
}

// Returns the fewest spans that cover the marked sheets, where `marks[0]` is for sheet 1.
pub fn Spans.of_marked(marks: [Bool]) -> Spans {
  claim every span in result.list { span.last <= marks.size }
  claim every index, is_marked in marks {
    is_marked == result.list.any(span => span.first <= index + 1 <= span.last)
  }

  claim are_apart(result.list)

  var list = List<Span>(), first = 1
  for index, is_marked in marks {
    invariant every at in first - 1..index { marks[at] }

    // A run that goes on from here isn't listed yet.
    spec is_in_run = marks.get(index) == true

    invariant every span in list {
      if is_in_run { span.last + 1 < first } else { span.last <= index }
    }

    invariant every at in 0..if is_in_run { first - 1 } else { index } {
      marks[at] == list.any(span => span.first <= at + 1 <= span.last)
    }

    sheet = index + 1
    if not is_marked {
      first = sheet + 1
    } else if marks.get(index + 1) != true {
      list.push(Span { first, last: sheet })
    }
  }

  Spans { list }
}

// They're in order, with a gap between each two.
pub spec fn are_apart(spans: [Span]) -> Bool {
  every later in 0..spans.size {
    every earlier in 0..later { spans[earlier].last + 1 < spans[later].first }
  }
}

pub spec fn covers(spans: [Span], sheet: Int) -> Bool {
  any span in spans { span.first <= sheet <= span.last }
}
