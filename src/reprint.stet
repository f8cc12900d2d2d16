// Writes a job that makes a fresh press put out the given sheets. It's the inverse of a press.
must only panic explicitly

import ./job { Face, Font, Record }
import ./printout { depth, is_nested }
import ./press { Background, Line, Output, Page, Paper, Press, Sheet, press_after, printed_by }

// The records so far, and a press that has obeyed them. The press says what the reprint has already
// set, so that a font, a form or a setting is written only when a page needs another.
type Writer { records: List<Record> = [], press: Press = Press() }

pub fn records_for(outputs: [Output]) -> List<Record> {
  claim succeeds == is_nested(outputs)

  // With nothing but these records, a press puts out the same documents and sheets. So each page
  // has the same paper, background and fonts as before, and the same page or blank behind it.
  claim if succeeds { printed_by(result) == outputs }

  var writer = Writer {}
  for done, output in outputs {
    invariant writer.is_between_sheets() and writer.press.unloaded == outputs[..done]
    invariant writer.press.open_documents == depth(outputs[..done])
    invariant every size in 0..=done { depth(outputs[..size]) >= 0 }

    writer.write(output)
  }

  writer.press.finish()
  writer.records
}

fn Writer.emit(edit self, record: Record) {
  claim if succeeds and (old self).is_in_step() { @is_in_step() }

  @press.obey(record)
  @press.unload()
  @records.push(record)
}

fn Writer.write(edit self, output: Output) {
  proved require @is_between_sheets()
  claim fails == (output is :end_document and old @press.open_documents == 0)
  claim if succeeds {
    @is_between_sheets()
      and @press.unloaded == old @press.unloaded + [output]
      and @press.open_documents == old @press.open_documents + depth([output])
  }

  match output {
    :begin_document(document) => @emit(:begin_document(document))
    :end_document => @emit(:end_document)
    :sheet(sheet) => @write_sheet(sheet)
  }
}

fn Writer.write_sheet(edit self, sheet: Sheet) {
  proved require @is_between_sheets()
  claim succeeds and @is_between_sheets() and @press.open_documents == old @press.open_documents
  claim @press.unloaded == old @press.unloaded + [Output.sheet(sheet)]

  @use_paper(sheet.paper)
  @fill_page(:front, sheet.front)
  @emit(:end_page)
  if sheet.back is some(back) {
    @fill_page(:back, back)
    @emit(:end_page)
  } else if sheet.paper.sides != :one_sided {
    // Whatever kept this back blank may have been cut out, and the next front would land on it.
    @emit(:new_sheet)
  }
}

// Begins a page on the paper that's in use, and writes its lines.
fn Writer.fill_page(edit self, face: Face, page: Page) {
  spec paper = old @press.settings.current_paper()
  proved require @is_in_step() and @press.open_page is none and paper is not none
  proved require match @press.waiting {
    some(sheet) => face == :back and sheet.paper == paper
    none => face == :front
  }

  claim succeeds and @keeps_sheets_of(old self) and @press.settings.current_paper() == paper
  claim @press.open_page is some(open) and open.paper == paper and open.page == page

  @use_background(face, page.background)
  @emit(:begin_page(page.label))
  for done, line in page.lines {
    invariant @keeps_sheets_of(old self) and @press.settings.current_paper() == paper
    invariant @press.open_page is some(open)
      and open.paper == paper
      and open.page == Page { ..page, lines: page.lines[..done] }

    @write_line(line)
  }
}

fn Writer.write_line(edit self, line: Line) {
  @define_font(line.font)
  if @press.settings.font != line.font.name { @emit(:use_font(line.font.name)) }
  @emit(:text(line.text))
}

fn Writer.use_paper(edit self, paper: Paper) {
  proved require @is_between_sheets()
  claim succeeds and @keeps_sheets_of(old self) and @press.open_page is none
  claim @press.settings.current_paper() == paper

  if @press.settings.stocks.get(paper.tray) != paper.stock {
    @emit(:load_tray(paper.tray, paper.stock))
  }

  if @press.settings.tray != paper.tray { @emit(:use_tray(paper.tray)) }
  if @press.settings.sides != paper.sides { @emit(:use_sides(paper.sides)) }
}

fn Writer.use_background(edit self, face: Face, background: Background?) {
  spec paper = old @press.settings.current_paper()
  proved require @is_in_step() and @press.open_page is none
  claim succeeds and @keeps_sheets_of(old self) and @press.open_page is none
  claim @press.settings.current_paper() == paper and @press.settings.gives(face, background)

  if background is some(wanted) {
    for done, font in wanted.fonts {
      invariant every earlier in wanted.fonts[..done] {
        @press.settings.fonts.get(earlier.name) == earlier
      }

      @define_font(font)
    }

    if not @press.recognize_form(wanted.form) { @emit(:define_form(wanted.form)) }
  }

  name = background.map(wanted => copy wanted.form.name)
  if @press.settings.form_name(face) != name { @emit(:use_background(face, name)) }
}

fn Writer.define_font(edit self, font: Frozen<Font>) {
  if not @press.recognize_font(font) { @emit(:define_font(font)) }
}

// ## The claims' words

spec fn Writer.is_in_step(self) -> Bool {
  identical(press_after(@records), some(@press)) and @press.outputs.is_empty()
}

spec fn Writer.is_between_sheets(self) -> Bool {
  @is_in_step() and @press.open_page is none and @press.waiting is none
}

spec fn Writer.keeps_sheets_of(self, before: Writer) -> Bool {
  @is_in_step()
    and @press.waiting == before.press.waiting
    and @press.unloaded == before.press.unloaded
    and @press.open_documents == before.press.open_documents
}
