import random
import ./job { Document, Record }
import ./listing
import ./press { Output, Press }

// Reads a listing that has semicolons in place of line breaks.
pub fn records_of(lines: Str) -> List<Record> {
  var records = List<Record>()
  listing.each_record(lines.replace(";", "\n"), (_, record) => records.push(record))
  records
}

pub fn print_all(records: [Record]) -> List<Output> {
  var press = Press()
  for record in records { press.obey(record) }
  press.finish()
  press.outputs
}

// Returns a valid job in which anything may change anywhere. It has few names, versions and trays,
// so that they're often replaced, and sometimes by the same version with other contents.
pub fn random_job(seed: Int) -> List<Record> {
  var rng = random.new(seed), open_documents = 0
  var lines: List<Text> = [
    "load 1 white; load 2 pink; font a 1; font b 1; form f 1 a; form g 1 -; use a",
    "sides {pick(edit rng, "one-sided long-edge")}",
  ]

  for step in 0..rng.below(60) {
    match rng.below(10) {
      0 | 1 => {
        lines.push("{pick(edit rng, "document indivisible")} d{rng.below(2)}")
        open_documents += 1
      }
      2 | 3 => if open_documents > 0 {
        lines.push("end document")
        open_documents -= 1
      } else {
        lines.push("new sheet")
      }
      4 => lines.push(random_change(edit rng))
      else => {
        lines.push("page p{step}")
        for _ in 0..rng.below(5) {
          lines.push(if rng.chance(0.5) { "text t{lines.size}" } else { random_change(edit rng) })
        }

        lines.push("end page")
      }
    }
  }

  records_of(lines.join(";") + ";end document".repeat(open_documents))
}

// Returns a random job whose names often repeat, and may be empty or have some of " > " in them.
pub fn confusing_job(seed: Int) -> List<Record> {
  var rng = random.stream(seed, 2)
  random_job(seed).map(record => match record {
    :begin_page(label) => Record.begin_page(confused(edit rng, label))
    :begin_document(it) => :begin_document(Document { ..it, name: confused(edit rng, it.name) })
    else => copy record
  })
}

fn confused(edit rng: random.Rng, name: Str) -> Text {
  if rng.chance(0.3) { return name }
  rng.choice(["a", "a", "é", "a > é", "a >", "> é", ">", ""]) else panic("there are names")
}

fn random_change(edit rng: random.Rng) -> Text {
  version = pick(edit rng, "1 2")
  contents = pick(edit rng, "x y")
  match rng.below(9) {
    0 | 1 => "font {pick(edit rng, "a b")} {version} {contents}"
    2 => "form {pick(edit rng, "f g")} {version} {pick(edit rng, "- a b a,b a,a")} {contents}"
    3 | 4 => "background {pick(edit rng, "front back")} {pick(edit rng, "- f g")}"
    5 => "use {pick(edit rng, "a b")}"
    6 => "load {pick(edit rng, "1 2")} {pick(edit rng, "white pink")}"
    7 => "tray {pick(edit rng, "1 2")}"
    else => "sides {pick(edit rng, "one-sided long-edge long-edge short-edge")}"
  }
}

fn pick(edit rng: random.Rng, words: Str) -> Text {
  copy rng.choice(words.words().list()) else panic("there's a word to pick")
}
