import ./helpers { confusing_job, print_all, records_of }
import ./job { Record }
import ./model { model_documents, model_matches, model_names, model_pages }

fn found(lines: Str, kind: Kind, name: Text) -> List<Text> {
  names: List<Text> = [name]
  search = searched(records_of("load 1 A4; sides long-edge; {lines}"), names)
  search.matches(kind, name).listed.map(place => "{place.sheets.text()} {place.full_name.text()}")
}

fn searched(job: [Record], names: [Text]) -> Search {
  var search = Search(names, names)
  for output in print_all(job) { search.add(output) }
  search
}

test "only outermost documents may be left off a name" {
  job = "document Ann; document Statement; page p1; end page; end document; end document"
  for name in ["p1", "Statement > p1", "Ann > Statement > p1"] {
    expect found(job, :page, name) == ["1 Ann > Statement > p1"]
  }

  for name in ["Ann > p1", "P1", "1", "", " > p1", "p1 ", "Statement>p1", "ment > p1", "Ann"] {
    expect found(job, :page, name).is_empty()
  }

  expect found(job, :document, "p1").is_empty()
}

test "a separator in a label isn't a place to shorten it" {
  job = "page a > b; end page; document a; page b; end page; end document"
  expect found(job, :page, "b") == ["2 a > b"]
  expect found(job, :page, "a > b") == ["1 a > b", "2 a > b"]
}

test "both faces of a sheet are one match, the front" {
  job = "document a; page a > b; end page; page b; end page; end document"
  expect found(job, :page, "a > b") == ["1 a > a > b"]
}

test "a document comes before those inside it, and one without sheets is ignored" {
  job = "document d; document d; page 1; end page; end document; document d; end document;"
    + "page 2; end page; end document"
  expect found(job, :document, "d") == ["1-2 d", "1 d > d"]
}

test "every name's matches are the model's" (seed: Int) {
  job = confusing_job(seed)
  places = (model_pages(job), model_documents(job))

  // Only some are asked for, so that a long name has to be found without its shorter forms.
  names = model_names(places.0 + places.1).chunks(7).map(chunk => copy chunk[chunk.size - 1])
  search = searched(job, names)
  for name in names {
    for (kind, all) in [(Kind.page, places.0), (Kind.document, places.1)] {
      expected = model_matches(all, name)
      matches = search.matches(kind, name)
      expect matches.count == expected.size
      expect matches.listed.map(it => (it.full_name.text(), it.sheets.first, it.sheets.last))
        == expected.first_items(5).map(it => (it.path.join(" > "), it.first, it.last))
    }
  }
}
