// A simulated press, which gives a job its meaning. It obeys records one at a time, and puts out
// sheets that carry everything they were printed with, so that they no longer depend on the job.
must only panic explicitly

import ./job { Document, Face, Font, Form, Record, Sides, Tray }
import ./printout { depth, is_nested }

pub data Paper { tray: Tray, stock: Text, sides: Sides }

pub data Line { font: Frozen<Font>, text: Text }

// A form, with the versions of its fonts that it was printed with.
pub type Background { pub readonly form: Frozen<Form>, pub readonly fonts: List<Frozen<Font>> }
  claim @fonts.size == @form.fonts.size
    and every index in 0..@fonts.size { @fonts[index].name == @form.fonts[index] }

  // A form may name a font twice, but it can't have two versions of it.
  claim every a in @fonts {
    every b in @fonts {
      if a.name == b.name { a == b }
    }
  }

pub data Page { label: Text, background: Background?, lines: List<Line> }

// If `back` is none, the back is blank.
pub data Sheet { paper: Paper, front: Page, back: Page? }
  where back is none or paper.sides != :one_sided

// No sheet belongs to two documents side by side, so their bounds fall between sheets.
pub type Output = begin_document(Document) | end_document | sheet(Sheet)

pub fn Output.as_sheet(self) -> Sheet? {
  if self is :sheet(sheet) { sheet } else { none }
}

pub type JobError =
  | undefined_font(Text)
  | undefined_form(Text)
  | empty_tray(Tray)
  | no_font
  | outside_page
  | outside_document
  | unfinished_page
  | unfinished_document

pub fn JobError.message(self) -> Text {
  match self {
    :undefined_font(name) => "the font {name} is used before it's defined"
    :undefined_form(name) => "the form {name} is used before it's defined"
    :empty_tray(tray) => "tray {tray} is used before it's loaded"
    :no_font => "there's text before any font is chosen"
    :outside_page => "no page has begun"
    :outside_document => "no document has begun"
    :unfinished_page => "a page hasn't ended"
    :unfinished_document => "a document hasn't ended"
  }
}

// All that a page inherits from the records before it.
pub data Settings {
  fonts: Map<Text, Frozen<Font>> = Map(),
  forms: Map<Text, Frozen<Form>> = Map(),
  stocks: Map<Tray, Text> = Map(),
  tray: Tray = 1,
  sides: Sides = :one_sided,
  front_form: Text? = none,
  back_form: Text? = none,
  font: Text? = none,
}

// Every definition is filed under its own name.
spec fn Settings.is_filed(self) -> Bool {
  (every name, font in @fonts { font.name == name })
    and every name, form in @forms { form.name == name }
}

// A page that begins now on this face gets this background.
pub spec fn Settings.gives(self, face: Face, background: Background?) -> Bool {
  match background {
    none => @form_name(face) is none
    some(it) => @form_name(face) == it.form.name
      and @forms.get(it.form.name) == it.form
      and every font in it.fonts { @fonts.get(font.name) == font }
  }
}

pub fn Settings.form_name(self, face: Face) -> Text? {
  match face {
    :front => @front_form
    :back => @back_form
  }
}

// Returns none if the tray that's in use hasn't been loaded.
pub fn Settings.current_paper(self) -> Paper? {
  Paper { tray: @tray, stock: try @stocks.get(@tray), sides: @sides }
}

fn Settings.font_named(self, name: Str) -> Frozen<Font> {
  @fonts.get(name) else fail JobError.undefined_font(name)
}

fn Settings.background(self, face: Face) -> Background? {
  proved require @is_filed()
  claim if succeeds { @gives(face, result) }
  claim every wanted: Background? {
    if @gives(face, wanted) { succeeds and result == wanted }
  }

  name = try @form_name(face)
  form = @forms.get(name) else fail JobError.undefined_form(name)
  var fonts = List<Frozen<Font>>()
  for done, font_name in form.fonts {
    invariant fonts.size == done
      and every index in 0..done { @fonts.get(form.fonts[index]) == fonts[index] }

    fonts.push(@font_named(font_name))
  }

  Background { form, fonts }
}

// A page's paper is fixed when it begins, though the settings may change before it ends.
pub data OpenPage { paper: Paper, page: Page }

pub type Press {
  pub readonly settings: Settings = Settings {},
  pub readonly open_documents: Size = 0,
  pub readonly open_page: OpenPage? = none,

  // A two-sided sheet whose back may still get a page.
  pub readonly waiting: Sheet? = none,
  pub readonly outputs: List<Output> = [],

  // All that came out before `outputs`.
  pub readonly unloaded: ProofOnly<List<Output>> = proof_only([]),
}
  claim @settings.is_filed()
  claim if @waiting is some(sheet) { sheet.paper.sides != :one_sided and sheet.back is none }

pub fn Press.new() -> Press { Press {} }

pub fn Press.obey(edit self, record: Record) {
  match record {
    :define_font(font) => @settings.fonts[font.name] = font
    :define_form(form) => @settings.forms[form.name] = form
    :load_tray(tray, stock) => @settings.stocks[tray] = stock
    :use_tray(tray) => @settings.tray = tray
    :use_sides(sides) => @settings.sides = sides
    :use_background(:front, form) => @settings.front_form = form
    :use_background(:back, form) => @settings.back_form = form
    :use_font(name) => @settings.font = name
    :begin_document(document) => @begin_document(document)
    :end_document => @end_document()
    :begin_page(label) => @begin_page(label)
    :text(text) => @print_text(text)
    :end_page => @end_page()
    :new_sheet => @new_sheet()
  }
}

// Ends the job, and puts out its last sheet.
pub fn Press.finish(edit self) {
  @new_sheet()
  if @open_documents > 0 { fail JobError.unfinished_document }
}

// Forgets what has come out so far, so that a long job needn't fit in memory.
pub fn Press.unload(edit self) {
  @unloaded = proof_only(@unloaded + @outputs)
  @outputs.clear()
}

// Returns whether this is the font that's now defined under its name.
pub fn Press.recognize_font(edit self, font: Frozen<Font>) -> Bool {
  claim identical(self, old self) and result == (@settings.fonts.get(font.name) == font)

  recognize(edit @settings.fonts, font.name, font)
}

pub fn Press.recognize_form(edit self, form: Frozen<Form>) -> Bool {
  claim identical(self, old self) and result == (@settings.forms.get(form.name) == form)

  recognize(edit @settings.forms, form.name, form)
}

// Keeps `wanted` in place of an equal definition. Comparing a Frozen with itself is quick, but an
// equal copy would be read to its end at every use.
fn recognize<T: Equal + Owned>(
  edit defined: Map<Text, Frozen<T>>,
  name: Str,
  wanted: Frozen<T>,
) -> Bool {
  edit held = defined.get(name) else return false
  if held != wanted { return false }
  held = wanted
  true
}

fn Press.begin_document(edit self, document: Document) {
  @new_sheet()
  @open_documents += 1
  @outputs.push(:begin_document(document))
}

fn Press.end_document(edit self) {
  @new_sheet()
  if @open_documents == 0 { fail JobError.outside_document }
  @open_documents -= 1
  @outputs.push(:end_document)
}

fn Press.begin_page(edit self, label: Str) {
  if @open_page is not none { fail JobError.unfinished_page }

  paper = @settings.current_paper() else fail JobError.empty_tray(@settings.tray)
  is_back = @waiting is some(sheet) and sheet.paper == paper
  if not is_back { @new_sheet() }

  background = @settings.background(if is_back { :back } else { :front })
  @open_page = OpenPage { paper, page: Page { label, background, lines: [] } }
}

fn Press.print_text(edit self, text: Str) {
  edit open = @open_page else fail JobError.outside_page
  name = @settings.font else fail JobError.no_font
  open.page.lines.push(Line { font: @settings.font_named(name), text })
}

fn Press.end_page(edit self) {
  OpenPage { paper, page } = @open_page.take() else fail JobError.outside_page
  if @waiting.take() is some(sheet) {
    @outputs.push(:sheet(Sheet { ..sheet, back: page }))
  } else if paper.sides == :one_sided {
    @outputs.push(:sheet(Sheet { paper, front: page, back: none }))
  } else {
    @waiting = Sheet { paper, front: page, back: none }
  }
}

fn Press.new_sheet(edit self) {
  if @open_page is not none { fail JobError.unfinished_page }
  if @waiting.take() is some(sheet) { @outputs.push(:sheet(sheet)) }
}

// ## What a job prints, for claims

// What a fresh press puts out for a whole job, or none if it refuses the job.
pub spec fn printed_by(records: [Record]) -> List<Output>? {
  (try finished(try press_after(records))).unloaded
}

// A fresh press that has obeyed these records, and was unloaded after each.
pub spec fn press_after(records: [Record]) -> Press? {
  last = records.last() else return Press()
  obeyed(try press_after(records[..records.size - 1]), last)
}

// A spec function can only edit a press if that's proved never to panic, so these two are ordinary.
fn obeyed(take press: Press, record: Record) -> Press? {
  press.obey(record) catch _ { return none }
  press.unload()
  press
}

fn finished(take press: Press) -> Press? {
  press.finish() catch _ { return none }
  press.unload()
  press
}

// ## Lemmas

// A press that accepts a job accepts its first `count` records.
pub proof fn refusal_is_final(records: [Record], count: Int) {
  decreases records.size
  claim if 0 <= count <= records.size and press_after(records[..count]) is none {
    press_after(records) is none
  }

  if 0 <= count < records.size { refusal_is_final(records[..records.size - 1], count) }
}

pub proof fn prints_nested(records: [Record]) {
  claim if printed_by(records) is some(outputs) { is_nested(outputs) }

  counts_open_documents(records)
}

spec fn Press.has_true_depth(self) -> Bool {
  @outputs.is_empty()
    and depth(@unloaded) == @open_documents
    and every size in 0..=@unloaded.size { depth(@unloaded[..size]) >= 0 }
}

proof fn counts_open_documents(records: [Record]) {
  claim if press_after(records) is some(press) { press.has_true_depth() }

  if records.last() is some(last) {
    counts_open_documents(records[..records.size - 1])
    if press_after(records[..records.size - 1]) is some(before) { keeps_true_depth(before, last) }
  }
}

proof fn keeps_true_depth(before: Press, record: Record) {
  require before.has_true_depth()
  claim if obeyed(before, record) is some(after) { after.has_true_depth() }
}
