// A listing is a job that's written by hand, with a line for each record. README.md has its syntax.
must only panic explicitly

import ./job { Document, Face, Font, Form, Record, Sides, Tray }
import ./job_file { Encoder }
import ./press { JobError, Press }

// Stands for "no form" or "no fonts".
const nothing = "-"

pub type ListingError =
  | bad_line(number: Int)
  | refused(number: Int, JobError)
  | unfinished(JobError)

pub fn ListingError.message(self) -> Text {
  match self {
    :bad_line(number) => "line {number} isn't a record"
    :refused(number, error) => "at line {number}, {error.message()}"
    :unfinished(error) => "at its end, {error.message()}"
  }
}

// Returns the job's file, if a press would accept it.
pub fn build(listing: Str) -> List<u8> {
  var press = Press(), encoder = Encoder()
  each_record(listing, (number, record) => {
    press.obey(record) catch error { fail ListingError.refused(number, error) }
    press.unload()
    encoder.add(record)
  })

  press.finish() catch error { fail ListingError.unfinished(error) }
  encoder.finish()
}

// Passes on each record, with its line number.
pub fn each_record<E>(listing: Str, handle: fn(Int, Record) fails E) {
  for index, line in listing.lines() {
    trimmed = line.trim()
    if trimmed.is_empty() or trimmed.starts_with("#") { continue }

    number = index + 1
    handle(number, parse_record(trimmed) else fail ListingError.bad_line(number))
  }
}

fn parse_record(line: Str) -> Record? {
  var rest = line
  match try next_word(edit rest) {
    "font" => {
      name = try next_word(edit rest)
      version = try parse_version(try next_word(edit rest))
      :define_font(Frozen.of(Font { name, version, glyphs: copy rest.bytes }))
    }
    "form" => {
      name = try next_word(edit rest)
      version = try parse_version(try next_word(edit rest))
      fonts = try parse_names(try next_word(edit rest))
      :define_form(Frozen.of(Form { name, version, fonts, artwork: copy rest.bytes }))
    }
    "load" => {
      tray = try parse_tray(try next_word(edit rest))
      :load_tray(tray, try not_empty(rest))
    }
    "tray" => :use_tray(try parse_tray(rest))
    "sides" => :use_sides(try Sides.all.first_where(sides => sides.word == rest))
    "background" => {
      face = try Face.from_name(try next_word(edit rest))
      form = try only_word(rest)
      :use_background(face, if form == nothing { none } else { copy form })
    }
    "use" => :use_font(try only_word(rest))
    "document" => :begin_document(Document { name: try not_empty(rest), is_indivisible: false })
    "indivisible" => :begin_document(Document { name: try not_empty(rest), is_indivisible: true })
    "page" => :begin_page(try not_empty(rest))
    "text" => :text(rest)
    "end" if rest == "document" => :end_document
    "end" if rest == "page" => :end_page
    "new" if rest == "sheet" => :new_sheet
    else => none
  }
}

// Removes the first word of `rest`, along with the spaces after it.
fn next_word(edit rest: Str) -> Text? {
  word = copy try rest.words().first()
  rest = rest.trim_prefix(word).trim_start()
  word
}

fn only_word(text: Str) -> Str? {
  if text.words().count() == 1 { text } else { none }
}

fn not_empty(text: Str) -> Str? {
  if text.is_empty() { none } else { text }
}

fn parse_version(word: Str) -> Size? { Size.of(try word.parse_digits(10)) }

fn parse_tray(word: Str) -> Tray? { Tray.of(try word.parse_digits(10)) }

fn parse_names(word: Str) -> List<Text>? {
  if word == nothing { return [] }
  names = word.split(',').map(name => copy name)
  if names.any(name => name.is_empty()) { none } else { names }
}
