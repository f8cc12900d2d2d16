// Finds the pages or documents that names may mean, as a press puts them out.
must only panic explicitly

import ./press { Output, Sheet }
import ./spans { Span }

const separator = " > "
const max_listed = 5

pub type Kind = page | document

// A page's label or a document's own name, after those of the documents around it. They're shared,
// so that a match costs no more for being deep.
pub type FullName { outer: Frozen<FullName>?, own: Text }

pub fn FullName.text(self) -> Text {
  var names: List<Text> = [@own], outer = @outer
  while outer is some(document) {
    names.push(document.own)
    outer = document.outer
  }

  names.reversed().join(separator)
}

pub data Place { full_name: FullName, sheets: Span }

// How many places a name matches, and the first few of them in the order that they begin.
pub data Matches { count: Size = 0, listed: List<Place> = [] }

// A document is added when it ends, so it goes ahead of any matches inside it.
fn Matches.add(edit self, take place: Place) {
  @count += 1
  @listed.insert(@listed.count(other => other.sheets.first < place.sheets.first), place)
  @listed.truncate(max_listed)
}

// Has each wanted name, and all that follows each separator in one. So a search can start from a
// label, put documents before it one at a time, and stop as soon as that isn't here.
type Index = Map<Str, Matches>

fn index_of(names: [Text]) -> Index {
  var index = Index()
  for name in names {
    index[name] = Matches {}
    for at in 0..name.size {
      if name.bytes[at..].starts_with(separator) { index[name[at + separator.size..]] = Matches {} }
    }
  }

  index
}

// Returns the positions in the index of the names that match `own` inside these documents.
fn matching(index: Index, around: [OpenDocument], own: Str) -> List<Int> {
  shortest = index.position(own) else return []
  var found: List<Int> = [shortest], name = copy own
  for _, document in reverse around {
    name = document.name.own + separator + name
    position = index.position(name) else break
    found.push(position)
  }

  found
}

data OpenDocument { name: Frozen<FullName>, sheets_before: Size }

pub type Search {
  pages: Index,
  documents: Index,
  open: List<OpenDocument> = [],
  pub readonly sheet_count: Size = 0,
}

pub fn Search.new(pages: [Text], documents: [Text]) -> Search {
  Search { pages: index_of(pages), documents: index_of(documents) }
}

pub fn Search.matches(self, kind: Kind, name: Str) -> Matches {
  found = match kind {
    :page => @pages.get(name)
    :document => @documents.get(name)
  }

  found else panic("the search was given this name")
}

pub fn Search.add(edit self, output: Output) {
  match output {
    :begin_document(document) => {
      name = Frozen.of(@full_name(document.name))
      @open.push(OpenDocument { name, sheets_before: @sheet_count })
    }
    :end_document => @end_document()
    :sheet(sheet) => @add_sheet(sheet)
  }
}

fn Search.end_document(edit self) {
  document = @open.pop() else panic("a press only ends a document that it began")
  if document.sheets_before >= @sheet_count { return }

  sheets = Span { first: document.sheets_before + 1, last: @sheet_count }
  for at in matching(@documents, @open, document.name.own) {
    @documents.value_at(at).add(Place { full_name: document.name.value, sheets })
  }
}

fn Search.add_sheet(edit self, sheet: Sheet) {
  @sheet_count += 1
  sheets = Span { first: @sheet_count, last: @sheet_count }
  on_front = matching(@pages, @open, sheet.front.label)
  for at in on_front {
    @pages.value_at(at).add(Place { full_name: @full_name(sheet.front.label), sheets })
  }

  back = sheet.back else return
  for at in matching(@pages, @open, back.label) {
    if not on_front.has(at) {
      @pages.value_at(at).add(Place { full_name: @full_name(back.label), sheets })
    }
  }
}

fn Search.full_name(self, own: Str) -> FullName { FullName { outer: @open.last()?.name, own } }
