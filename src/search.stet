// Finds the pages or documents that names may mean, as a press puts them out.
must only panic explicitly

import ./names { Begun, begun_in, has_page_called, is_called, places_called, shortened }
import ./press { Output, Sheet }
import ./printout { sheets_in }
import ./spans { Span }

part proofs/search

const separator = " > "
const max_listed = 5

pub type Kind = page | document

// A page's label or a document's own name, after those of the documents around it. They're shared,
// so that a match costs no more for being deep.
pub type FullName { outer: Frozen<FullName>?, own: Text }

pub fn FullName.text(self) -> Text {
  var names: List<Text> = [@own], outer = @outer
  while outer is some(document) {
    names.push(document.own)
    outer = document.outer
  }

  names.reversed().join(separator)
}

pub data Place { full_name: FullName, sheets: Span }

// How many places a name matches, and the first few of them in the order that they begin.
pub data Matches { count: Size = 0, listed: List<Place> = [] }

// A document is added when it ends, so it goes ahead of any matches inside it.
fn Matches.add(edit self, take place: Place) {
  claim @are_one_more(old self, (old place).sheets)

  @count += 1
  @listed.insert(@listed.count(other => other.sheets.first < place.sheets.first), place)
  @listed.truncate(max_listed)
}

// Has each wanted name, and all that follows each separator in one. So a search can start from a
// label, put documents before it one at a time, and stop as soon as that isn't here.
type Index = Map<Str, Matches>

fn index_of(names: [Text]) -> Index {
  claim has_every_tail(result.keys())
  claim every _, matches in result { matches == Matches {} }

  var index = Index()
  for name in names {
    invariant has_every_tail(index.keys())

    spec before = index.keys()
    tails = with_tails(name)
    for done, tail in tails {
      invariant every key in before { index.has(key) }
      invariant every key in tails[..done] { index.has(key) }
      invariant every key in index.keys() { before.has(key) or tails.has(key) }

      index[tail] = Matches {}
    }
  }

  index
}

fn with_tails(name: Str) -> List<Str> {
  claim has_every_tail(result)

  var tails: List<Str> = [name]
  for at in 0..name.size {
    invariant every tail in tails { is_end_of(tail.bytes, name.bytes) }
    invariant every done in 0..at {
      if is_separator_at(name.bytes, done) { is_among(tails, name.bytes[done + 3..]) }
    }

    if name.bytes[at..].starts_with(separator) { tails.push(name[at + separator.size..]) }
  }

  tails
}

// Returns the positions in the index of the names that match `own` inside these documents.
fn matching(index: Index, around: [OpenDocument], own: Str) -> List<Int> {
  claim every at in result { 0 <= at < index.size }
  claim every at in 0..index.size { result.count(other => other == at) <= 1 }
  claim if has_every_tail(index.keys()) {
    every at in 0..index.size {
      result.has(at) == is_called(index.key_at(at).bytes, as_begun(around), own.bytes)
    }
  }

  spec begun = as_begun(around)
  proof lacks_longer_forms(index.keys(), begun, own.bytes, around.size)
  shortest = index.position(own) else return []
  var found: List<Int> = [shortest], name = copy own
  for left_off, document in reverse around {
    invariant every at in found { 0 <= at < index.size and index.key_at(at).size <= name.size }

    // What's found so far is just the forms of the full name that have been tried.
    invariant every at in 0..index.size {
      found.has(at) == any more in left_off..=around.size {
        index.key_at(at).bytes == shortened(begun, own.bytes, more)
      }
    }

    name = document.name.own + separator + name

    // If the index lacks this form of the full name, it lacks every longer one too.
    prove name.bytes == shortened(begun, own.bytes, left_off)
    proof lacks_longer_forms(index.keys(), begun, own.bytes, left_off)
    position = index.position(name) else break
    found.push(position)
  }

  found
}

data OpenDocument { name: Frozen<FullName>, sheets_before: Size }

pub type Search {
  pages: Index,
  documents: Index,
  open: List<OpenDocument> = [],
  pub readonly sheet_count: Size = 0,
  pub readonly added: ProofOnly<List<Output>> = proof_only([]),
}

pub fn Search.new(pages: [Text], documents: [Text]) -> Search {
  claim result.is_true() and result.added.is_empty()

  Search { pages: index_of(pages), documents: index_of(documents) }
}

pub fn Search.matches(self, kind: Kind, name: Str) -> Matches {
  claim if @is_true() { result.agree_with(places_called(@added, kind, name.bytes)) }

  found = match kind {
    :page => @pages.get(name)
    :document => @documents.get(name)
  }

  found else panic("the search was given this name")
}

pub fn Search.add(edit self, output: Output) {
  claim @added == old @added + [output]
  claim if (old self).is_true() { @is_true() }

  match output {
    :begin_document(document) => {
      name = Frozen.of(full_name(@open, document.name))
      @open.push(OpenDocument { name, sheets_before: @sheet_count })
    }
    :end_document => @end_document()
    :sheet(sheet) => @add_sheet(sheet)
  }

  @added = proof_only(@added + [output])
}

fn Search.end_document(edit self) {
  claim @added == old @added
  claim if (old self).is_true() { @describes(@added + [Output.end_document]) }

  document = @open.pop() else panic("a press only ends a document that it began")
  if document.sheets_before >= @sheet_count { return }

  sheets = Span { first: document.sheets_before + 1, last: @sheet_count }
  found = matching(@documents, @open, document.name.own)
  add_to_each(edit @documents, found, @open, document.name.own, sheets)
}

fn Search.add_sheet(edit self, sheet: Sheet) {
  claim @added == old @added
  claim if (old self).is_true() { @describes(@added + [Output.sheet(sheet)]) }

  @sheet_count += 1
  sheets = Span { first: @sheet_count, last: @sheet_count }
  on_front = matching(@pages, @open, sheet.front.label)
  add_to_each(edit @pages, on_front, @open, sheet.front.label, sheets)

  back = sheet.back else return
  only_on_back = matching(@pages, @open, back.label).filter(at => not on_front.has(at))
  add_to_each(edit @pages, only_on_back, @open, back.label, sheets)
}

fn add_to_each(edit index: Index, found: [Int], around: [OpenDocument], own: Str, sheets: Span) {
  proved require every at in found { 0 <= at < index.size }
  proved require every at in 0..index.size { found.count(other => other == at) <= 1 }
  claim has_gained(index, old index, found, sheets)

  for done, at in found {
    invariant has_gained(index, old index, found[..done], sheets)

    index.value_at(at).add(Place { full_name: full_name(around, own), sheets })
  }
}

fn full_name(around: [OpenDocument], own: Str) -> FullName {
  FullName { outer: around.last()?.name, own }
}
