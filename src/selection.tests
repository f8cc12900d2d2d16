import random
import ./cut { Cut }
import ./helpers { confusing_job }
import ./job { Record }
import ./job_file
import ./layout { NoSheetsLeft, NoSuchSheet }
import ./model {
  ModelPlace, model_documents, model_matches, model_names, model_pages, model_sheets,
}

test "a cut by names is refused as the model says, or is the cut of the model's numbers" (
  seed: Int,
) {
  job = confusing_job(seed)
  contents = job_file.encode(job)
  file = job_file.open(contents)
  var rng = random.stream(seed, 1)
  for _ in 0..5 {
    request = random_request(edit rng, job)
    spoiled = model_spoiled(job, request) else {
      expect Selection.of(file, request) fails NameError(_)
      continue
    }

    by_names = Cut.of(file, Selection.of(file, request).spans)
    expect by_names.spoiled == spoiled
    expect by_names.records == Cut.of(file, Spans.of_marked(spoiled).list).records
  }
}

test "a cut with exceptions is refused as the model says, or is the cut of the sheets that are left" (
  seed: Int,
) {
  job = confusing_job(seed)
  contents = job_file.encode(job)
  file = job_file.open(contents)
  var rng = random.stream(seed, 1)
  for _ in 0..10 {
    var request = random_request(edit rng, job)
    asked = model_spoiled(job, request) else continue

    // These may overlap, and may reach one sheet past the end.
    var excepted = Set<Int>()
    for _ in 0..rng.between(1, 3) {
      last = rng.between(1, asked.size + 1)
      first = rng.between(1, last)
      request.excepted.push(Spans { list: [Span { first, last }] })
      for sheet in first..=last { excepted.add(sheet) }
    }

    left = List.filled_by(asked.size, index => asked[index] and not excepted.has(index + 1))
    selected = Selection.of(file, request)
    if excepted.has(asked.size + 1) {
      expect Cut.of(file, selected.spans, selected.excepted) fails NoSuchSheet { .. }
    } else if not left.has(true) {
      expect Cut.of(file, selected.spans, selected.excepted) fails NoSheetsLeft {}
    } else {
      cut = Cut.of(file, selected.spans, selected.excepted)
      expect cut.spoiled == left
      expect cut.records == Cut.of(file, Spans.of_marked(left).list).records
    }
  }
}

// Returns whether each sheet is asked for, or none if the request has to be refused.
fn model_spoiled(job: [Record], request: Request) -> List<Bool>? {
  pages = model_pages(job)
  all = List.filled_by(model_sheets(job).size, index => index + 1)
  var asked = all.filter(sheet => request.sheets.any(it => it.list.any(span => span.has(sheet))))
  for name in request.pages { asked.push((try only_match(pages, name)).first) }
  for name in request.documents {
    document = try only_match(model_documents(job), name)
    asked.append(all.filter(sheet => document.first <= sheet <= document.last))
  }

  for jam in 0..max(request.after.size, request.before.size) {
    var between = copy all
    if request.after.get(jam) is some(name) {
      page = try only_match(pages, name)
      between.retain(sheet => sheet > page.first)
    }

    if request.before.get(jam) is some(name) {
      page = try only_match(pages, name)
      between.retain(sheet => sheet < page.first)
    }

    if between.is_empty() { return none }
    asked.append(between)
  }

  all.map(sheet => asked.has(sheet))
}

fn only_match(places: [ModelPlace], name: AnyText) -> ModelPlace? {
  [place] = model_matches(places, name.text()) else return none
  place
}

fn random_request(edit rng: random.Rng, job: [Record]) -> Request {
  pages = model_pages(job)
  (afters, befores) =
    rng.choice([(0, 0), (0, 1), (1, 0), (1, 1), (2, 2)]) else panic("there are some")
  Request {
    sheets: [Spans.of_marked(model_sheets(job).map(_ => rng.chance(0.1)))],
    after: random_names(edit rng, pages, afters),
    before: random_names(edit rng, pages, befores),
    pages: random_names(edit rng, pages, rng.below(3)),
    documents: random_names(edit rng, model_documents(job), rng.below(3)),
  }
}

// Most of these have one match, so that a request with several can succeed.
fn random_names(edit rng: random.Rng, places: [ModelPlace], count: Int) -> List<AnyText> {
  all = (model_names(places) + ["missing"]).map(name => AnyText(name))
  List.filled_by(count, _ => {
    tries = List.filled_by(4, _ => copy all[rng.below(all.size)])
    copy (tries.first_where(name => only_match(places, name) is not none) else tries[0])
  })
}
