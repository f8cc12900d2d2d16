// Invents a bank's monthly mailing: branches, which hold customers' envelopes, which hold
// documents. Fonts, forms and paper are replaced as it goes, and later pages inherit them.
must only panic explicitly

import random
import ./job { Document, Font, Form, Record, Sides, Tray }
import ./job_file { Encoder }

const customers_per_branch = 250

const plain_tray = 1
const contract_tray = 2
const voucher_tray = 3

const plain_stocks: List<Text> = ["A4 white 80 gsm", "A4 recycled 80 gsm"]

// The last two are never used, so a reprint should leave them out.
const font_names: List<Text> = ["body", "figures", "logo", "legal", "greek", "symbols"]

table SampleForm | font: Str {
  letterhead     | "logo"
  terms          | "legal"
  seal           | "logo"
  voucher        | "figures"
}

type Mailing { rng: random.Rng, encoder: Encoder = Encoder(), versions: Map<Text, Size> = Map() }

// Returns the job's file. The same seed gives the same file.
pub fn build(customers: Int, seed: Int) -> List<u8> {
  var mailing = Mailing { rng: random.new(seed) }
  mailing.set_up()

  for before in 0..customers by customers_per_branch {
    branch = before / customers_per_branch
    mailing.begin("Branch {branch + 1}", is_indivisible: false)
    mailing.add(:load_tray(plain_tray, plain_stocks[branch % plain_stocks.size]))
    for number in 1..=min(customers_per_branch, customers - before) {
      mailing.envelope(before + number)
    }

    mailing.add(:end_document)
  }

  (take mailing.encoder).finish()
}

fn Mailing.set_up(edit self) {
  @add(:load_tray(contract_tray, "A4 cream 120 gsm"))
  @add(:load_tray(voucher_tray, "A5 perforated"))
  for name in font_names { @define_font(name) }
  for form in SampleForm.all { @define_form(form) }
  @use_statement_paper()
}

fn Mailing.envelope(edit self, customer: Int) {
  @begin("Customer {customer}", is_indivisible: false)
  @document("Statement {customer}", @rng.between(1, 7), is_indivisible: false)

  if @rng.chance(0.15) {
    @use_paper(contract_tray, :long_edge, front: :seal, back: none)
    @begin("Contract {customer}", is_indivisible: true)
    @pages("Contract {customer}", @rng.between(3, 12))
    @document("Schedule {customer}", @rng.between(1, 3), is_indivisible: false)
    @add(:end_document)
    @use_statement_paper()
  }

  if @rng.chance(0.1) {
    @use_paper(voucher_tray, :one_sided, front: :voucher, back: none)
    @document("Vouchers {customer}", @rng.between(1, 3), is_indivisible: true)
    @use_statement_paper()
  }

  @add(:end_document)
}

fn Mailing.document(edit self, name: Str, page_count: Int, is_indivisible: Bool) {
  @begin(name, is_indivisible)
  @pages(name, page_count)
  @add(:end_document)
}

fn Mailing.pages(edit self, name: Str, count: Int) {
  for number in 1..=count {
    @add(:begin_page("{name} p{number}"))
    @add(:use_font("body"))
    @add(:text("{name}, page {number} of {count}"))
    if @rng.chance(0.002) { @replace_something() }
    @add(:use_font("figures"))
    @add(:text("Carried forward: {@rng.below(100_000).with_commas()}"))
    @add(:end_page)
  }
}

fn Mailing.replace_something(edit self) {
  if @rng.chance(0.7) {
    @define_font(@rng.choice(font_names) else panic("there are fonts"))
  } else {
    @define_form(@rng.choice(SampleForm.all) else panic("there are forms"))
  }
}

fn Mailing.define_font(edit self, name: Str) {
  @add(:define_font(Frozen.of(Font {
    name,
    version: @next_version(name),
    glyphs: @rng.bytes(8_000),
  })))
}

fn Mailing.define_form(edit self, form: SampleForm) {
  version = @next_version(form.name)
  artwork = @rng.bytes(3_000)
  @add(:define_form(Frozen.of(Form { name: form.name, version, fonts: [form.font], artwork })))
}

fn Mailing.next_version(edit self, name: Str) -> Size {
  edit version = @versions.get_or_insert(name, 0)
  version += 1
  version
}

fn Mailing.use_statement_paper(edit self) {
  @use_paper(plain_tray, :long_edge, front: :letterhead, back: :terms)
}

fn Mailing.use_paper(edit self, tray: Tray, sides: Sides, front: SampleForm, back: SampleForm?) {
  @add(:use_tray(tray))
  @add(:use_sides(sides))
  @add(:use_background(:front, copy front.name))
  @add(:use_background(:back, back.map(form => copy form.name)))
}

fn Mailing.begin(edit self, name: Str, is_indivisible: Bool) {
  @add(:begin_document(Document { name, is_indivisible }))
}

fn Mailing.add(edit self, record: Record) { @encoder.add(record) }
