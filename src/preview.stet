// Shows people what a press puts out.
must only panic explicitly

import printf { replace_control_chars }
import ./job { Font }
import ./press { Background, Output, Page, Sheet }

// Turns outputs into text, indented by how deep they are in documents.
pub type Preview { depth: Size = 0 }

pub fn Preview.new() -> Preview { Preview {} }

pub fn Preview.text_of(edit self, output: Output, sheet_number: Int) -> Text {
  match output {
    :begin_document(document) => {
      kind = if document.is_indivisible { "indivisible document" } else { "document" }
      text = @indented(["{kind} {document.name}"])
      @depth += 1
      text
    }
    :end_document => {
      @depth = Size.of(@depth - 1) else panic("a press only ends a document that it began")
      ""
    }
    :sheet(sheet) => @indented(sheet_lines(sheet, sheet_number))
  }
}

fn Preview.indented(self, lines: [Text]) -> Text {
  indent = "  ".repeat(@depth)
  lines.map(line => "{indent}{replace_control_chars(line)}\n").join("")
}

fn sheet_lines(sheet: Sheet, number: Int) -> List<Text> {
  paper = sheet.paper
  var lines: List<Text> = ["sheet {number}: tray {paper.tray}, {paper.stock}, {paper.sides.word}"]
  lines.append(page_lines("front", sheet.front))
  if sheet.back is some(back) {
    lines.append(page_lines("back", back))
  } else if paper.sides != :one_sided {
    lines.push("  back is blank")
  }

  lines
}

fn page_lines(face: Str, page: Page) -> List<Text> {
  on = if page.background is some(background) { ", on {background_title(background)}" } else { "" }
  var lines: List<Text> = ["  {face}: {page.label}{on}"]
  for line in page.lines {
    lines.push("    [{font_title(line.font.value)}] {line.text}")
  }

  lines
}

fn background_title(background: Background) -> Text {
  form = "{background.form.name} v{background.form.version}"
  if background.fonts.is_empty() { return form }
  "{form} [{background.fonts.map(font => font_title(font.value)).join(", ")}]"
}

fn font_title(font: Font) -> Text { "{font.name} v{font.version}" }
