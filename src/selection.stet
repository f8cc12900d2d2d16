// Works out which sheets an operator means, from their numbers and what's printed on them.
must only panic explicitly

import cli { AnyText }
import ./job_file { JobFile }
import ./playback
import ./search { Kind, Matches, Place, Search }
import ./spans { Span, Spans }

pub data Request {
  sheets: List<Spans> = [],       // sheet numbers, such as 120-380,402
  after: List<AnyText> = [],      // a page on the last good sheet before a jam
  before: List<AnyText> = [],     // a page on the first good sheet after that jam
  pages: List<AnyText> = [],      // the sheet with this page, such as "Ann > Statement > p1"
  documents: List<AnyText> = [],  // all of this document's sheets
}
  where after.size == before.size or after.size + before.size == 1,
    "for several jams, each --after needs a --before, and each --before an --after"

pub Request is cli.Cli {
  sheets as "--sheets SHEETS",
  after as "--after NAME",
  before as "--before NAME",
  pages as "--page NAME",
  documents as "--document NAME"
}

pub fn Request.is_empty(self) -> Bool { @sheets.is_empty() and not @has_names() }

fn Request.has_names(self) -> Bool {
  @after.size + @before.size + @pages.size + @documents.size > 0
}

pub table NameOption | kind: Kind {
  after              | :page
  before             | :page
  page               | :page
  document           | :document
}

pub data Named { option: NameOption, place: Place }

pub type NameError =
  | not_found(kind: Kind, name: Text)
  | ambiguous(kind: Kind, name: Text, matches: Matches)
  | nothing_between(after: Place?, before: Place?)

pub fn NameError.message(self) -> Text {
  match self {
    :not_found(kind, name) => "the {kind.name} \"{name}\" was not found"
    :ambiguous(kind, name, matches) => {
      more = if matches.count > matches.listed.size { ", and more" } else { "" }
      "the {kind.name} \"{name}\" is ambiguous, with {matches.count.with_commas()} matches: "
        + "{matches.listed.map(described).join(", ")}{more}"
    }
    :nothing_between(after, before) => {
      start = after.map(described) else "the job's start"
      end = before.map(described) else "the job's end"
      "there are no sheets between {start} and {end}"
    }
  }
}

fn described(place: Place) -> Text { "{place.sheets.with_noun()} ({place.full_name.text()})" }

// `named` has what each name was found to mean, in the report's order.
pub data Selection { spans: List<Span>, named: List<Named> = [] }

pub fn Selection.of(file: JobFile, request: Request) -> Selection {
  var selection = Selection { spans: Spans.joined(request.sheets).list }
  if not request.has_names() { return selection }

  pages = (request.after + request.before + request.pages).map(name => name.text())
  documents = request.documents.map(name => name.text())
  search = playback.search_for(file, pages, documents)

  for jam in 0..max(request.after.size, request.before.size) {
    selection.add_between(search, request.after.get(jam), request.before.get(jam))
  }

  for name in request.pages { selection.add_whole(search, :page, name) }
  for name in request.documents { selection.add_whole(search, :document, name) }
  selection
}

fn Selection.add_between(edit self, search: Search, after: AnyText?, before: AnyText?) {
  start = if after is some(name) { @look_up(search, :after, name) } else { none }
  end = if before is some(name) { @look_up(search, :before, name) } else { none }
  skipped = if start is some(place) { place.sheets.last } else { 0 }
  last = if end is some(place) { place.sheets.first - 1 } else { search.sheet_count }
  if skipped >= last { fail NameError.nothing_between(start, end) }
  @spans.push(Span { first: skipped + 1, last })
}

fn Selection.add_whole(edit self, search: Search, option: NameOption, name: AnyText) {
  place = @look_up(search, option, name)
  @spans.push(place.sheets)
}

fn Selection.look_up(edit self, search: Search, option: NameOption, name: AnyText) -> Place {
  matches = search.matches(option.kind, name.text())
  place = matches.listed.first() else fail NameError.not_found(option.kind, name.text())
  if matches.count > 1 { fail NameError.ambiguous(option.kind, name.text(), matches) }
  @named.push(Named { option, place })
  place
}
