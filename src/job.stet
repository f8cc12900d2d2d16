// What a print job is made of. A job is a flat run of records, which a press obeys in order.
import bytes { Bytes }

pub type Tray = Int where it >= 1

// Only the name says which font a definition replaces. The version is a label for people, so two
// fonts are the same only if their glyphs are too.
pub data Font { name: Text, version: Size, glyphs: List<u8> }

// A background form, also called an overlay. It names the fonts that its artwork uses, so replacing
// one of those changes how the form prints.
pub data Form { name: Text, version: Size, fonts: List<Text>, artwork: List<u8> }

pub data Document { name: Text, is_indivisible: Bool }

pub type Face = front | back

pub table Sides | word: Str {
  one_sided     | "one-sided"
  long_edge     | "long-edge"
  short_edge    | "short-edge"
}

// Fonts and forms are Frozen so that all the pages that use one can share it.
pub type Record =
  | define_font(Frozen<Font>)
  | define_form(Frozen<Form>)
  | load_tray(tray: Tray, stock: Text)
  | use_tray(Tray)
  | use_sides(Sides)
  | use_background(face: Face, form: Text?)
  | use_font(Text)
  | begin_document(Document)
  | end_document
  | begin_page(label: Text)
  | text(Text)
  | end_page
  | new_sheet

pub Record is Bytes
