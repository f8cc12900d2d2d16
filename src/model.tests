// A slow model of a job, written from README.md. It keeps no settings: for each page it searches
// back through the records. Keep it apart from the press, which it's here to check.
import ./job { Face, Record, Sides }

pub data ModelSheet {
  tray: Int,
  stock: Text,
  sides: Sides,

  // These spell out the front and any back, with the whole contents of their fonts and forms.
  pages: List<Text>,
  labels: List<Text>,

  // These are the positions of the records that begin the documents around the sheet.
  documents: List<Int>,
}

pub fn model_sheets(records: [Record]) -> List<ModelSheet> {
  var sheets = List<ModelSheet>(), previous_page = 0
  for at, record in records {
    :begin_page(label) = record else continue

    sheet = empty_sheet(records[..at])
    is_parted = records[previous_page..at].any(between => {
      between is :new_sheet | :begin_document(_) | :end_document
    })

    is_back = sheets.last() is some(last)
      and last.pages.size == 1
      and last.sides != :one_sided
      and (last.tray, last.stock, last.sides) == (sheet.tray, sheet.stock, sheet.sides)
      and not is_parted

    if not is_back { sheets.push(sheet) }
    edit current = sheets[sheets.size - 1]
    current.pages.push(page_at(records, at, if is_back { :back } else { :front }))
    current.labels.push(label)
    previous_page = at
  }

  sheets
}

// Returns the sheets that a jam costs. `is_spoiled` has an entry for each of the job's sheets.
pub fn model_reprint(records: [Record], is_spoiled: [Bool]) -> List<ModelSheet> {
  sheets = model_sheets(records)
  var lost = List<ModelSheet>()
  for index, sheet in sheets {
    var is_lost = is_spoiled[index]
    for other_index, other in sheets {
      is_bound = sheet.documents.any(at => {
        other.documents.has(at) and records[at] is :begin_document(it) and it.is_indivisible
      })

      if is_bound and is_spoiled[other_index] { is_lost = true }
    }

    if is_lost { lost.push(sheet) }
  }

  lost
}

// Returns whether a job keeps to the format. The rest of the model is only for jobs that do.
pub fn model_accepts(records: [Record]) -> Bool {
  for at, record in records {
    before = records[..at]
    is_allowed = match record {
      :begin_document(_) | :new_sheet => not is_in_page(before)
      :end_document => not is_in_page(before) and is_in_document(before)
      :begin_page(_) => not is_in_page(before) and can_begin_page(before)
      :text(_) => is_in_page(before)
        and before.last_where(r => r is :use_font(_)) is some(:use_font(name))
        and has_font(before, name)
      :end_page => is_in_page(before)
      else => true
    }

    if not is_allowed { return false }
  }

  not is_in_page(records) and not is_in_document(records)
}

fn is_in_page(before: [Record]) -> Bool {
  before.count(r => r is :begin_page(_)) > before.count(r => r is :end_page)
}

fn is_in_document(before: [Record]) -> Bool {
  before.count(r => r is :begin_document(_)) > before.count(r => r is :end_document)
}

fn can_begin_page(before: [Record]) -> Bool {
  tray = latest(before, r => if r is :use_tray(tray) { Int(tray) } else { none }) else 1
  if not before.any(r => r is :load_tray(loaded, _) and loaded == tray) { return false }

  // Forms don't affect which face a page lands on, so this finds that without them.
  bare = before.filter(r => r is not :use_background(_, _)) + [Record.begin_page("next")]
  face: Face = if model_sheets(bare).last()?.pages.size == 2 { :back } else { :front }

  setting = before.last_where(r => r is :use_background(its_face, _) and its_face == face)
  some(:use_background(_, some(name))) = setting else return true
  before.last_where(r => r is :define_form(f) and f.name == name) is some(:define_form(form))
    and form.fonts.all(font_name => has_font(before, font_name))
}

fn has_font(before: [Record], name: Str) -> Bool {
  before.any(r => r is :define_font(f) and f.name == name)
}

fn empty_sheet(before: [Record]) -> ModelSheet {
  tray = latest(before, r => if r is :use_tray(tray) { Int(tray) } else { none }) else 1
  stock = latest(before, r => if r is :load_tray(t, s) and t == tray { copy s } else { none })
    else panic("the tray is loaded")
  sides = latest(before, r => if r is :use_sides(sides) { sides } else { none }) else :one_sided

  var documents = List<Int>()
  for at, record in before {
    if record is :begin_document(_) { documents.push(at) }
    if record is :end_document { _ = documents.pop() }
  }

  ModelSheet { tray, stock, sides, pages: [], labels: [], documents }
}

fn page_at(records: [Record], start: Int, face: Face) -> Text {
  var page = "{background(records[..start], face)}"
  for at in start..records.size {
    match records[at] {
      :begin_page(label) => page.add(" page {label}")
      :text(text) => {
        name = latest(records[..at], r => if r is :use_font(name) { copy name } else { none })
        page.add(" {text} in {font(records[..at], name else panic("a font is chosen"))}")
      }
      :end_page => break
      else => {}
    }
  }

  page
}

fn background(before: [Record], face: Face) -> Text {
  setting = before.last_where(r => r is :use_background(its_face, _) and its_face == face)
  some(:use_background(_, some(name))) = setting else return "no form"
  form = latest(before, r => if r is :define_form(f) and f.name == name {
    copy f.value
  } else {
    none
  }) else panic("the form is defined")

  "{form} with {form.fonts.map(font_name => font(before, font_name))}"
}

fn font(before: [Record], name: Str) -> Text {
  latest(before, r => if r is :define_font(f) and f.name == name { "{f.value}" } else { none })
    else panic("the font is defined")
}

fn latest<T: Owned>(before: [Record], find: fn(Record) -> T?) -> T? {
  for _, record in reverse before {
    if find(record) is some(found) { return found }
  }

  none
}

// ## Names

// A page or a document. Its path ends with its own name, and its sheets are numbered from 1.
pub data ModelPlace { path: List<Text>, first: Int, last: Int, is_back: Bool = false }

pub fn model_pages(records: [Record]) -> List<ModelPlace> {
  var pages = List<ModelPlace>()
  for index, sheet in model_sheets(records) {
    for face, label in sheet.labels {
      path = document_names(records, sheet.documents) + [label]
      pages.push(ModelPlace { path, first: index + 1, last: index + 1, is_back: face == 1 })
    }
  }

  pages
}

pub fn model_documents(records: [Record]) -> List<ModelPlace> {
  sheets = model_sheets(records)
  var documents = List<ModelPlace>()
  for at in 0..records.size {
    before = sheets.find_where(sheet => sheet.documents.has(at)) else continue
    size = sheets.count(sheet => sheet.documents.has(at))
    path = document_names(records, sheets[before].documents.filter(other => other <= at))
    documents.push(ModelPlace { path, first: before + 1, last: before + size })
  }

  documents
}

// Returns every name that matches any of the places.
pub fn model_names(places: [ModelPlace]) -> List<Text> {
  places.flat_map(place => List.filled_by(place.path.size, at => place.path[at..].join(" > ")))
}

pub fn model_matches(places: [ModelPlace], name: Text) -> List<ModelPlace> {
  all = places.filter(place => model_names([place]).has(name))
  all.filter(place => not place.is_back or all.count(other => other.first == place.first) == 1)
}

fn document_names(records: [Record], positions: [Int]) -> List<Text> {
  positions.map(at => {
    :begin_document(document) = records[at] else panic("a document begins there")
    copy document.name
  })
}
