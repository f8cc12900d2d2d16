// Works out which sheets an operator means, from their numbers and what's printed on them.
must only panic explicitly

import cli { AnyText }
import ./job_file { JobFile }
import ./names { places_called }
import ./playback { outputs_of }
import ./press { Output }
import ./printout { sheets_in }
import ./search { Kind, Matches, Place, Search }
import ./spans { Span, Spans, covers }

pub data Request {
  sheets: List<Spans> = [],       // sheet numbers, such as 120-380,402
  after: List<AnyText> = [],      // a page on the last good sheet before a jam
  before: List<AnyText> = [],     // a page on the first good sheet after that jam
  pages: List<AnyText> = [],      // the sheet with this page, such as "Ann > Statement > p1"
  documents: List<AnyText> = [],  // all of this document's sheets
  excepted: List<Spans> = [],     // sheets to leave out, such as those that survived the jam
}
  where after.size == before.size or after.size + before.size == 1,
    "for several jams, each --after needs a --before, and each --before an --after"

pub Request is cli.Cli {
  sheets as "--sheets SHEETS",
  after as "--after NAME",
  before as "--before NAME",
  pages as "--page NAME",
  documents as "--document NAME",
  excepted as "--except SHEETS"
}

// `--except` only takes sheets away, so a request that has nothing else is empty too.
pub fn Request.is_empty(self) -> Bool { @sheets.is_empty() and not @has_names() }

fn Request.has_names(self) -> Bool {
  @after.size + @before.size + @pages.size + @documents.size > 0
}

pub table NameOption | kind: Kind {
  after              | :page
  before             | :page
  page               | :page
  document           | :document
}

pub data Named { option: NameOption, place: Place }

pub type NameError =
  | not_found(kind: Kind, name: Text)
  | ambiguous(kind: Kind, name: Text, matches: Matches)
  | nothing_between(after: Place?, before: Place?)

pub fn NameError.message(self) -> Text {
  match self {
    :not_found(kind, name) => "the {kind.name} \"{name}\" was not found"
    :ambiguous(kind, name, matches) => {
      more = if matches.count > matches.listed.size { ", and more" } else { "" }
      "the {kind.name} \"{name}\" is ambiguous, with {matches.count.with_commas()} matches: "
        + "{matches.listed.map(described).join(", ")}{more}"
    }
    :nothing_between(after, before) => {
      start = after.map(described) else "the job's start"
      end = before.map(described) else "the job's end"
      "there are no sheets between {start} and {end}"
    }
  }
}

fn described(place: Place) -> Text { "{place.sheets.with_noun()} ({place.full_name.text()})" }

pub data Selection {
  // All that was asked for. The excepted sheets are still in it, since they have to exist too.
  spans: List<Span>,
  excepted: List<Span>,

  // What each name was found to mean, in the report's order.
  named: List<Named> = [],
}

pub fn Selection.of(file: JobFile, request: Request) -> Selection {
  // A request is refused just if a name doesn't mean exactly one place, or a jam has no sheets.
  claim if outputs_of(file) is some(job) { succeeds == request.is_clear_in(job) }

  // Just the sheets that any of the options ask for are selected.
  claim if succeeds and outputs_of(file) is some(job) {
    every sheet: Int { covers(result.spans, sheet) == request.asks_for(job, sheet) }
  }

  // Just the sheets that were given to `--except` are excepted.
  claim if succeeds {
    every sheet: Int { covers(result.excepted, sheet) == request.excepts(sheet) }
  }

  // A bad job is never blamed on a name.
  claim if outputs_of(file) is none { never fails NameError }

  var selection = Selection {
    spans: Spans.joined(request.sheets).list,
    excepted: Spans.joined(request.excepted).list,
  }

  if not request.has_names() { return selection }

  pages = (request.after + request.before + request.pages).map(name => name.text())
  documents = request.documents.map(name => name.text())
  search = playback.search_for(file, pages, documents)

  spec job = search.added
  for jam in 0..max(request.after.size, request.before.size) {
    invariant every sheet: Int {
      covers(selection.spans, sheet)
        == (request.numbers(sheet)
          or any earlier in 0..jam { request.is_in_jam(job, earlier, sheet) })
    }

    selection.add_between(search, request, jam)
  }

  selection.add_whole(search, :page, request.pages)
  selection.add_whole(search, :document, request.documents)
  selection
}

fn Selection.add_between(edit self, search: Search, request: Request, jam: Int) {
  proved require search.is_true()
  claim succeeds == request.is_clear_jam(search.added, jam)
  claim if succeeds {
    every sheet: Int {
      covers(@spans, sheet)
        == (covers(old @spans, sheet) or request.is_in_jam(search.added, jam, sheet))
    }
  }

  (after, before) = (request.after.get(jam), request.before.get(jam))
  start = if after is some(name) { @look_up(search, :after, name) } else { none }
  end = if before is some(name) { @look_up(search, :before, name) } else { none }
  skipped = if start is some(place) { place.sheets.last } else { 0 }
  last = if end is some(place) { place.sheets.first - 1 } else { search.sheet_count }
  if skipped >= last { fail NameError.nothing_between(start, end) }
  @spans.push(Span { first: skipped + 1, last })
}

fn Selection.add_whole(edit self, search: Search, option: NameOption, names: [AnyText]) {
  proved require search.is_true()
  claim succeeds == are_unique(search.added, option.kind, names)
  claim if succeeds {
    every sheet: Int {
      covers(@spans, sheet)
        == (covers(old @spans, sheet) or is_named(search.added, option.kind, names, sheet))
    }
  }

  for name in names {
    place = @look_up(search, option, name)
    @spans.push(place.sheets)
  }
}

fn Selection.look_up(edit self, search: Search, option: NameOption, name: AnyText) -> Place {
  proved require search.is_true()
  claim @spans == old @spans
  claim match only_place(search.added, option.kind, name) {
    some((first, last)) => succeeds and result.sheets.first == first and result.sheets.last == last
    none => fails
  }

  matches = search.matches(option.kind, name.text())
  place = matches.listed.first() else fail NameError.not_found(option.kind, name.text())
  if matches.count > 1 { fail NameError.ambiguous(option.kind, name.text(), matches) }
  @named.push(Named { option, place })
  place
}

// ## The claims' words

spec fn Request.is_clear_in(self, job: [Output]) -> Bool {
  are_unique(job, :page, @pages)
    and are_unique(job, :document, @documents)
    and every jam in 0..max(@after.size, @before.size) { @is_clear_jam(job, jam) }
}

spec fn Request.asks_for(self, job: [Output], sheet: Int) -> Bool {
  @numbers(sheet)
    or is_named(job, :page, @pages, sheet)
    or is_named(job, :document, @documents, sheet)
    or any jam in 0..max(@after.size, @before.size) { @is_in_jam(job, jam, sheet) }
}

spec fn Request.numbers(self, sheet: Int) -> Bool {
  any given in @sheets { covers(given.list, sheet) }
}

spec fn Request.excepts(self, sheet: Int) -> Bool {
  any given in @excepted { covers(given.list, sheet) }
}

spec fn Request.is_clear_jam(self, job: [Output], jam: Int) -> Bool {
  @around_jam(job, jam) is some((start, end)) and start + 1 < end
}

spec fn Request.is_in_jam(self, job: [Output], jam: Int, sheet: Int) -> Bool {
  @around_jam(job, jam) is some((start, end)) and start < sheet < end
}

// The sheets on each side of a jam. One that wasn't named is just outside the job.
spec fn Request.around_jam(self, job: [Output], jam: Int) -> (Int, Int)? {
  start = if @after.get(jam) is some(name) { (try only_place(job, :page, name)).1 } else { 0 }
  name = @before.get(jam) else return (start, sheets_in(job).size + 1)
  (start, (try only_place(job, :page, name)).0)
}

spec fn are_unique(job: [Output], kind: Kind, names: [AnyText]) -> Bool {
  every name in names { only_place(job, kind, name) is not none }
}

spec fn is_named(job: [Output], kind: Kind, names: [AnyText], sheet: Int) -> Bool {
  any name in names {
    only_place(job, kind, name) is some((first, last)) and first <= sheet <= last
  }
}

// A name that matches no place, or could mean two, has none.
spec fn only_place(job: [Output], kind: Kind, name: AnyText) -> (Int, Int)? {
  places = places_called(job, kind, name.text().bytes)
  if places.size == 1 { places[0] } else { none }
}
