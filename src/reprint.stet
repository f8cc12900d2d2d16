// Writes a job that makes a fresh press put out the given sheets. It's the inverse of a press.
must only panic explicitly

import ./job { Face, Font, Record }
import ./press { Background, Line, Output, Page, Paper, Press, Sheet }

// The records so far, and a press that has obeyed them. The press says what the reprint has already
// set, so that a font, a form or a setting is written only when a page needs another.
type Writer { records: List<Record> = [], press: Press = Press() }

// Fails if the documents' bounds don't match up.
pub fn records_for(outputs: [Output]) -> List<Record> {
  var writer = Writer {}
  for output in outputs { writer.write(output) }
  writer.press.finish()
  writer.records
}

fn Writer.emit(edit self, record: Record) {
  @press.obey(record)
  @records.push(record)
}

fn Writer.write(edit self, output: Output) {
  match output {
    :begin_document(document) => @emit(:begin_document(document))
    :end_document => @emit(:end_document)
    :sheet(sheet) => @write_sheet(sheet)
  }
}

fn Writer.write_sheet(edit self, sheet: Sheet) {
  @use_paper(sheet.paper)
  @write_page(:front, sheet.front)
  if sheet.back is some(back) {
    @write_page(:back, back)
  } else if sheet.paper.sides != :one_sided {
    // Whatever kept this back blank may have been cut out, and the next front would land on it.
    @emit(:new_sheet)
  }
}

fn Writer.write_page(edit self, face: Face, page: Page) {
  @use_background(face, page.background)
  @emit(:begin_page(page.label))
  for line in page.lines { @write_line(line) }
  @emit(:end_page)
}

fn Writer.write_line(edit self, line: Line) {
  @define_font(line.font)
  if @press.settings.font != line.font.name { @emit(:use_font(line.font.name)) }
  @emit(:text(line.text))
}

fn Writer.use_paper(edit self, paper: Paper) {
  if @press.settings.stocks.get(paper.tray) != paper.stock {
    @emit(:load_tray(paper.tray, paper.stock))
  }

  if @press.settings.tray != paper.tray { @emit(:use_tray(paper.tray)) }
  if @press.settings.sides != paper.sides { @emit(:use_sides(paper.sides)) }
}

fn Writer.use_background(edit self, face: Face, background: Background?) {
  if background is some(wanted) {
    for font in wanted.fonts { @define_font(font) }
    if @press.settings.forms.get(wanted.form.name) != wanted.form {
      @emit(:define_form(wanted.form))
    }
  }

  name = background.map(wanted => copy wanted.form.name)
  if @press.settings.form_name(face) != name { @emit(:use_background(face, name)) }
}

fn Writer.define_font(edit self, font: Frozen<Font>) {
  if @press.settings.fonts.get(font.name) != font { @emit(:define_font(font)) }
}
