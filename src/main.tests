// These tests run the real main on a simulated machine.
import file_details
import random
import sim
import server/scenarios {
  CommandResult, check_all_or_nothing, check_concurrent, main_host, read_file_bytes, run_command,
  start_command, write_file,
}
import ./helpers { records_of }

const letters: [u8] = embed "../examples/letters.txt"

// Runs a test's commands on a machine that has the example's listing, and the job built from it.
fn with_letters(scene: fn()) {
  scenarios.run(main, autostart: false, () => {
    write_file("letters.txt", letters)
    expect run_command("build letters.txt -o letters.job") == CommandResult {}
    scene()
  })
}

fn refusal(exit_code: u8, message: Str) -> CommandResult {
  CommandResult { exit_code, stderr: "recut: {message}\n" }
}

test "show prints each sheet with the versions that it uses" with scenarios {
  expected = """
    document Letter to Ann
      sheet 1: tray 1, A4 white, long-edge
        front: Ann 1, on letterhead v1 [logo v1]
          [body v1] Dear Ann,
        back is blank
    indivisible document Contract
      sheet 2: tray 2, A4 cream, long-edge
        front: Contract 1
          [body v1] The parties agree
        back: Contract 2
          [body v1] to the terms
          [body v2] as amended.
      document Schedule
        sheet 3: tray 2, A4 cream, long-edge
          front: Schedule 1
            [body v2] Fees
          back is blank
    document Letter to Bo
      sheet 4: tray 1, A4 white, long-edge
        front: Bo 1, on letterhead v1 [logo v2]
          [body v2] Dear Bo,
        back is blank

    """
  with_letters(() => {
    expect run_command("show letters.job") == CommandResult { stdout: expected }
  })
}

test "show --sheets prints just those sheets, inside their documents" with scenarios {
  expected = """
    indivisible document Contract
      document Schedule
        sheet 3: tray 2, A4 cream, long-edge
          front: Schedule 1
            [body v2] Fees
          back is blank

    """
  with_letters(() => {
    expect run_command("show letters.job --sheets 3") == CommandResult { stdout: expected }
    expect run_command("show letters.job --sheets 3-5")
      == refusal(2, "letters.job: there's no sheet 5, since the job has 4 sheets")
  })
}

test "a cut reports its sheets and paper, and takes an indivisible document whole" with scenarios {
  expected = """
    Spoiled: 2 of 4 sheets
    Reprint: 3 sheets, with 4 pages and 2 blank backs

    Sheets
      original  reprint  first page  last page
      2-4       1-3      Contract 1  Bo 1

    Indivisible documents that are reprinted whole
      Contract  sheets 2-3  replaces 1 good sheet too

    Good sheets to pull
      sheet 2  Contract 1  Contract 2

    Fonts and forms
      font  body        v1  29 bytes
      font  body        v2  30 bytes
      font  logo        v2  22 bytes
      form  letterhead  v1  25 bytes

    Paper
      tray 1  A4 white  1 sheet
      tray 2  A4 cream  2 sheets

    """
  with_letters(() => {
    expect run_command("cut letters.job --sheets 3-4 -o again.job")
      == CommandResult { stdout: expected }

    original = run_command("show letters.job --sheets 2-4").stdout
    expect run_command("show again.job").stdout
      == original.replace("t 2:", "t 1:").replace("t 3:", "t 2:").replace("t 4:", "t 3:")
  })
}

test "a second --sheets adds to the first" with scenarios {
  with_letters(() => {
    report = run_command("cut letters.job --sheets 1 --sheets 4 -o again.job").stdout
    expect report.starts_with("Spoiled: 2 of 4 sheets\n")
  })
}

test "cut and show take just the sheets that are named, however they're grouped" (seed: Int)
    with scenarios {
  sheet_count = 20
  var rng = random.new(seed), options = "", named = Set<Int>()
  for index in 0..rng.between(1, 5) {
    first = rng.between(1, sheet_count)
    last = min(first + rng.below(4), sheet_count)
    for sheet in first..=last { named.add(sheet) }

    option = if rng.chance(0.5) { " --sheets " } else { " --sheets=" }
    options.add(if index > 0 and rng.chance(0.5) { "," } else { option })
    options.add(if first == last { "{first}" } else { "{first}-{last}" })
  }

  var listing = "load 1 A4"
  for sheet in 1..=sheet_count { listing.add("; page {sheet}; end page") }

  expected = named.keys().sorted().map(sheet => "{sheet}")
  scenarios.run(main, autostart: false, () => {
    write_file("numbered.job", job_file.encode(records_of(listing)))
    expect run_command("cut numbered.job{options} -o again.job").exit_code == 0
    expect fronts_shown("again.job") == expected
    expect fronts_shown("numbered.job{options}") == expected
  })
}

fn fronts_shown(arguments: Str) -> List<Text> {
  shown = run_command("show {arguments}").stdout
  shown.lines().filter_map(line => copy try line.strip_prefix("  front: "))
}

test "a cut says when a tray has to be reloaded" with scenarios {
  listing = """
    load 1 white
    page a
    end page
    page b
    end page
    load 1 blue
    page c
    end page
    """
  expected = """
    Spoiled: 2 of 3 sheets
    Reprint: 2 sheets, with 2 pages and 0 blank backs

    Sheets
      original  reprint  first page  last page
      1         1        a           a
      3         2        c           c

    Paper
      tray 1  white  1 sheet
      tray 1  blue   1 sheet

    Reloads
      tray 1  blue  before reprint sheet 2

    """
  with_letters(() => {
    write_file("blue.txt", listing)
    expect run_command("build blue.txt -o blue.job") == CommandResult {}
    expect run_command("cut blue.job --sheets 3,1,3 -o again.job")
      == CommandResult { stdout: expected }
  })
}

test "a cut that's refused writes nothing, and leaves the job alone" with scenarios {
  with_letters(() => {
    job = read_file_bytes("letters.job") else panic("it was built")
    write_file("short.job", job[..job.size - 1])

    expect run_command("cut letters.job --sheets 1 -o ./letters.job")
      == refusal(2, "--out would overwrite letters.job")
    expect run_command("cut letters.job --sheets 4-5 -o again.job")
      == refusal(2, "letters.job: there's no sheet 5, since the job has 4 sheets")
    expect run_command("cut letters.job --sheets 4-3 -o again.job")
      == refusal(2, "--sheets has to be sheet numbers from 1, such as 120-380,402 (see --help)")
    expect run_command("cut letters.job -o again.job")
      == refusal(2, "--sheets, --page, --document, --after or --before is needed (see --help)")
    expect run_command("cut short.job --sheets 1 -o again.job")
      == refusal(1, "short.job: it's damaged or cut short, since its checksum is wrong")
    expect run_command("cut letters.job --sheets 1 -o nowhere/again.job")
      == refusal(3, "nowhere/again.job: no such file or folder")

    expect read_file_bytes("again.job") is none
    expect read_file_bytes("letters.job") == job
  })
}

test "a cut spares its job if --out becomes a link to it meanwhile" with scenarios {
  with_letters(() => {
    job = read_file_bytes("letters.job") else panic("it was built")
    command = "cut in --sheets 1 -o out"
    expect run_disturbed(command, job, operation_after_read(command, job), :link_to_input)
      == refusal(2, "--out would overwrite in")
    expect read_file_bytes("in") == job
  })
}

test "no command overwrites an input that gets the --out name before its work is done"
    with scenarios {
  how: Disturbance = each(:link_to_input, :move_input_to_out, :link_to_new_input)
  with_letters(() => {
    (command, source) =
      each(("cut in --sheets 1 -o out", "letters.job"), ("build in -o out", "letters.txt"))
    input = read_file_bytes(source) else panic("it's there")
    for operation in 1..=operation_after_read(command, input) {
      expect run_disturbed(command, input, operation, how).exit_code == 2
      expect read_file_bytes(if how == :move_input_to_out { "out" } else { "in" }) == input
    }
  })
}

type Disturbance = move_input_away | move_input_to_out | link_to_input | link_to_new_input

// Runs a command on the files "in" and "out", and changes those just before one of its operations.
fn run_disturbed(command: Str, input: [u8], operation: Int, how: Disturbance) -> CommandResult {
  main_host().edit_disk(disk => {
    with Fs = edit disk { _ = Fs.rename(:path("out"), :path("elsewhere")) }
  })

  write_file("in", input)
  write_file("new", input)
  sim.pause_at_file_operation(operation, 1m, () => run_command(command), _ => disturb(how)).0
}

fn disturb(how: Disturbance) {
  main_host().edit_disk(disk => {
    with Fs, Disk, FileInfo, FileControl = edit disk {
      match how {
        :move_input_away => expect Fs.rename(:path("in"), :path("elsewhere")) is :done
        :move_input_to_out => expect Fs.rename(:path("in"), :path("out")) is :done
        :link_to_input | :link_to_new_input => {
          if how == :link_to_new_input { expect Fs.rename(:path("new"), :path("in")) is :done }
          file_details.make_symlink("in", "out") catch _ { panic("out is free") }
        }
      }
    }
  })
}

// A command does its work just before this operation, the first at which it no longer needs "in".
fn operation_after_read(command: Str, input: [u8]) -> Int {
  var operation = 1
  while run_disturbed(command, input, operation, :move_input_away).exit_code != 0 { operation += 1 }
  operation
}

test "a cut checks the whole job, and not just as far as the jam" with scenarios {
  with_letters(() => {
    write_file("open.job", job_file.encode(records_of("load 1 A4; page a; end page; document d")))
    expect run_command("cut open.job --sheets 1 -o again.job")
      == refusal(1, "open.job: at its end, a document hasn't ended")
  })
}

test "whatever fails, a reprint is written whole or not at all" with scenarios {
  with_letters(() => check_all_or_nothing("cut letters.job --sheets 2 -o again.job"))
}

test "two cuts to one file act as if one ran after the other" with scenarios {
  with_letters(
    () => check_concurrent(
      "cut letters.job --sheets 1 -o again.job",
      "cut letters.job --sheets 4 -o again.job",
    )
  )
}

test "sample writes a job, and says how many sheets it has" with scenarios {
  with_letters(() => {
    said = run_command("sample -o mail.job --customers 20 --seed 7")
    sheets = run_command("show mail.job").stdout.count("  sheet ")
    expect said == CommandResult { stdout: "The job has {sheets} sheets.\n" }
    expect run_command("sample -o mail.job --customers 0").exit_code == 2
  })
}

test "a job's text can't send escapes to the terminal" with scenarios {
  with_letters(() => {
    write_file("bell.txt", "load 1 A4\npage a\u{1b}[2J\nend page")
    expect run_command("build bell.txt -o bell.job") == CommandResult {}
    expect run_command("show bell.job").stdout.ends_with("front: a\u{fffd}[2J\n")
    expect not run_command("cut bell.job --sheets 1 -o again.job").stdout.contains("\u{1b}")
  })
}

test "build says what's wrong, and writes nothing" with scenarios {
  with_letters(() => {
    write_file("bad.txt", "load 1 A4\nuse body\npage 1\ntext Hello")
    expect run_command("build bad.txt -o bad.job")
      == refusal(1, "bad.txt: at line 4, the font body is used before it's defined")
    expect read_file_bytes("bad.job") is none
    expect run_command("build letters.job -o bad.job")
      == refusal(1, "letters.job: it isn't UTF-8 text")
    expect run_command("build letters.txt -o ./letters.txt")
      == refusal(2, "--out would overwrite letters.txt")
  })
}

test "each fault in a listing has its own message" with scenarios {
  faults = [
    ("staple", "line 1 isn't a record"),
    ("tray 2;page a", "at line 2, tray 2 is used before it's loaded"),
    ("load 1 A4;background front g;page a", "at line 3, the form g is used before it's defined"),
    ("load 1 A4;page a;text x", "at line 3, there's text before any font is chosen"),
    ("end document", "at line 1, no document has begun"),
    ("load 1 A4;page a", "at its end, a page hasn't ended"),
  ]
  with_letters(
    () => for (lines, message) in faults {
      write_file("bad.txt", lines.replace(";", "\n"))
      expect run_command("build bad.txt -o bad.job") == refusal(1, "bad.txt: {message}")
    }
  )
}

test "build and sample exit with 3 if they can't save" with scenarios {
  with_letters(
    () => for command in ["build letters.txt", "sample --customers 1"] {
      expect run_command("{command} -o nowhere/new.job")
        == refusal(3, "nowhere/new.job: no such file or folder")
    }
  )
}

test "show refuses what isn't a whole, valid job" with scenarios {
  with_letters(() => {
    expect run_command("show missing.job") == refusal(2, "missing.job: no such file or folder")
    expect run_command("show letters.txt") == refusal(1, "letters.txt: it isn't a print job")

    write_file("stray.job", job_file.encode([:new_sheet, :end_page]))
    expect run_command("show stray.job") == refusal(1, "stray.job: at byte 8, no page has begun")
  })
}

test "a reader that goes away ends the tool with 141" with scenarios {
  with_letters(() => {
    process = start_command("show letters.job")
    process.close_output()
    expect process.wait_for_exit(1m) == 141
  })
}

// ## Sheets that are found by name

const vouchers: [u8] = embed "../examples/vouchers.txt"

fn with_vouchers(scene: fn()) {
  scenarios.run(main, autostart: false, () => {
    write_file("a.txt", vouchers)
    expect run_command("build a.txt -o a.job") == CommandResult {}
    scene()
  })
}

test "a jam is cut by the good pages around it, as it is by its numbers" with scenarios {
  expected = """
    Spoiled: 3 of 10 sheets
    Reprint: 5 sheets, with 5 pages and 1 blank back

    Named
      after   Ann > Statement > p1  sheet 1
      before  Ann > Vouchers > V3   sheet 5

    Sheets
      original  reprint  first page  last page
      2-6       1-5      p3          V4

    Indivisible documents that are reprinted whole
      Vouchers  sheets 3-6  replaces 2 good sheets too

    Good sheets to pull
      sheets 5-6  V3  V4

    Fonts and forms
      font  body  v1  6 bytes

    Paper
      tray 1  A4 white       1 sheet
      tray 2  A5 perforated  4 sheets

    """
  with_vouchers(() => {
    expect run_command("cut a.job --after 'Ann > Statement > p1' --before V3 -o b.job")
      == CommandResult { stdout: expected }
    expect run_command("cut a.job --sheets 2-4 -o numbered.job").exit_code == 0
    expect read_file_bytes("b.job") == read_file_bytes("numbered.job")
  })
}

test "pages, documents and numbers add up, and the reprint can be cut by name too" with scenarios {
  expected = """
    Spoiled: 4 of 10 sheets
    Reprint: 7 sheets, with 9 pages and 1 blank back

    Named
      page      Cy > Notice          sheet 9
      page      Ann > Vouchers > V2  sheet 4
      document  Bo                   sheets 7-8

    Sheets
      original  reprint  first page  last page
      3-9       1-7      V1          Notice

    Indivisible documents that are reprinted whole
      Vouchers  sheets 3-6  replaces 3 good sheets too

    Good sheets to pull
      sheet 3     V1  V1
      sheets 5-6  V3  V4

    Fonts and forms
      font  body  v1  6 bytes

    Paper
      tray 1  A4 white       3 sheets
      tray 2  A5 perforated  4 sheets

    """
  expected_again = """
    Spoiled: 2 of 7 sheets
    Reprint: 2 sheets, with 3 pages and 1 blank back

    Named
      after  Bo > Statement > p2  sheet 5

    Sheets
      original  reprint  first page  last page
      6-7       1-2      p3          Notice

    Paper
      tray 1  A4 white  2 sheets

    """
  with_vouchers(() => {
    options = "--document Bo --page Notice --sheets 8 --page 'Vouchers > V2'"
    expect run_command("cut a.job {options} -o c.job") == CommandResult { stdout: expected }
    expect run_command("cut c.job --after p2 -o d.job") == CommandResult { stdout: expected_again }
  })
}

test "the nth --after goes with the nth --before" with scenarios {
  expected = """
    Spoiled: 2 of 10 sheets
    Reprint: 2 sheets, with 4 pages and 0 blank backs

    Named
      after   Ann > Vouchers > V4  sheet 6
      before  Bo > Statement > p3  sheet 8
      after   Bo > Statement > p3  sheet 8
      before  Cy > Reply, 1-2      sheet 10

    Sheets
      original  reprint  first page  last page
      7         1        p1          p2
      9         2        Notice      Notice

    Paper
      tray 1  A4 white  2 sheets

    """
  with_vouchers(() => {
    afters = "--after V4 --after 'Bo > Statement > p3'"
    befores = "--before 'Bo > Statement > p3' --before 'Reply, 1-2'"
    expect run_command("cut a.job {afters} {befores} -o e.job")
      == CommandResult { stdout: expected }
  })
}

test "show prints just the named sheets, even of an indivisible document" with scenarios {
  expected = """
    document Ann
      document Statement
        sheet 1: tray 1, A4 white, long-edge
          front: p1
          back: p2
      indivisible document Vouchers
        sheet 4: tray 2, A5 perforated, one-sided
          front: V2
            [body v1] Worth 5

    """
  with_vouchers(() => {
    expect run_command("show a.job --before 'Ann > Statement > p3' --page V2")
      == CommandResult { stdout: expected }
  })
}

test "names that don't settle the sheets are refused, and nothing is written" with scenarios {
  unpaired =
    "for several jams, each --after needs a --before, and each --before an --after (see --help)"
  between = "a.job: there are no sheets between"
  refused = [
    ("--page 'Ann > p1'", `a.job: the page "Ann > p1" was not found`),
    ("--sheets 1 --after Cy", `a.job: the page "Cy" was not found`),
    ("--document 'Cy > Bo'", `a.job: the document "Cy > Bo" was not found`),
    (
      "--after V4 --before 'Statement > p3'",
      `a.job: the page "Statement > p3" is ambiguous, with 2 matches: `
        + "sheet 2 (Ann > Statement > p3), sheet 8 (Bo > Statement > p3)",
    ),
    (
      "--document Statement",
      `a.job: the document "Statement" is ambiguous, with 2 matches: `
        + "sheets 1-2 (Ann > Statement), sheets 7-8 (Bo > Statement)",
    ),
    (
      "--after 'Bo > Statement > p1' --before 'Bo > Statement > p3'",
      "{between} sheet 7 (Bo > Statement > p1) and sheet 8 (Bo > Statement > p3)",
    ),
    (
      "--after V4 --before V1",
      "{between} sheet 6 (Ann > Vouchers > V4) and sheet 3 (Ann > Vouchers > V1)",
    ),
    ("--after 'Reply, 1-2'", "{between} sheet 10 (Cy > Reply, 1-2) and the job's end"),
    (
      "--before 'Ann > Statement > p2'",
      "{between} the job's start and sheet 1 (Ann > Statement > p2)",
    ),
    ("--page V1 --sheets 11", "a.job: there's no sheet 11, since the job has 10 sheets"),
    ("--after V1 --after V2", unpaired),
    ("--after V1 --before V3 --before V4", unpaired),
  ]
  with_vouchers(
    () => for (options, message) in refused {
      expect run_command("cut a.job {options} -o f.job") == refusal(2, message)
      expect read_file_bytes("f.job") is none
      expect run_command("show a.job {options}") == refusal(2, message)
    }
  )
}

test "an ambiguous name's message counts every match, and lists five" with scenarios {
  with_vouchers(() => {
    write_file("same.job", job_file.encode(records_of("load 1 A4" + ";page p;end page".repeat(7))))
    listed = "sheet 1 (p), sheet 2 (p), sheet 3 (p), sheet 4 (p), sheet 5 (p), and more"
    expect run_command("show same.job --page p")
      == refusal(2, `same.job: the page "p" is ambiguous, with 7 matches: ` + listed)
  })
}

test "a name may start with a hyphen, and can't send escapes to the terminal" with scenarios {
  with_vouchers(() => {
    listing = "load 1 A4; document a\u{1b}[2J; page -x; end page; end document"
    write_file("odd.job", job_file.encode(records_of(listing)))
    report = run_command("cut odd.job --page -x -o b.job").stdout
    expect report.contains("\nNamed\n  page  a\u{fffd}[2J > -x  sheet 1\n")

    message = run_command("cut odd.job --after -x -o b.job").stderr
    expect message.contains("[2J > -x") and not message.contains("\u{1b}")
  })
}

test "a bad job exits with 1, whether or not the names match" with scenarios {
  options = each("--page a", "--page b", "--page missing", "--before a", "--document d")
  with_vouchers(() => {
    listing = "load 1 A4; page a; end page; page b; end page; page b; end page; document d"
    write_file("open.job", job_file.encode(records_of(listing)))
    expected = refusal(1, "open.job: at its end, a document hasn't ended")
    expect run_command("cut open.job {options} -o b.job") == expected
    expect run_command("show open.job {options}") == expected
  })
}

// ## Sheets that are left out

test "an excepted sheet isn't spoiled, reprinted or counted as paper" with scenarios {
  expected = """
    Spoiled: 3 of 10 sheets
    Reprint: 3 sheets, with 5 pages and 1 blank back

    Named
      after  Ann > Vouchers > V4  sheet 6

    Sheets
      original  reprint  first page  last page
      7         1        p1          p2
      9-10      2-3      Notice      Reply, 1-2

    Paper
      tray 1  A4 white  3 sheets

    """
  shown = """
    document Bo
      document Statement
        sheet 1: tray 1, A4 white, long-edge
          front: p1
          back: p2
    document Cy
      sheet 2: tray 1, A4 white, long-edge
        front: Notice
        back: Notice
      sheet 3: tray 1, A4 white, long-edge
        front: Reply, 1-2
        back is blank

    """
  with_vouchers(() => {
    expect run_command("cut a.job --after V4 --except 8 -o b.job")
      == CommandResult { stdout: expected }
    expect run_command("show b.job") == CommandResult { stdout: shown }
  })
}

test "--except may be repeated and come anywhere, and a name keeps its own sheets" with scenarios {
  expected = """
    Spoiled: 6 of 10 sheets
    Reprint: 6 sheets, with 7 pages and 1 blank back

    Named
      document  Ann  sheets 1-6

    Sheets
      original  reprint  first page  last page
      1         1        p1          p2
      3-6       2-5      V1          V4
      8         6        p3          p3

    Fonts and forms
      font  body  v1  6 bytes

    Paper
      tray 1  A4 white       2 sheets
      tray 2  A5 perforated  4 sheets

    """
  with_vouchers(() => {
    expect run_command("cut a.job --except 2,9 --document Ann --sheets 7-8 --except 7 -o c.job")
      == CommandResult { stdout: expected }
    expect run_command("cut a.job --sheets 1,3-6,8 -o numbered.job").exit_code == 0
    expect read_file_bytes("c.job") == read_file_bytes("numbered.job")
  })
}

test "an indivisible document stays whole, and its excepted sheets are pulled" with scenarios {
  expected = """
    Spoiled: 2 of 10 sheets
    Reprint: 4 sheets, with 4 pages and 0 blank backs

    Named
      document  Ann > Vouchers  sheets 3-6

    Sheets
      original  reprint  first page  last page
      3-6       1-4      V1          V4

    Indivisible documents that are reprinted whole
      Vouchers  sheets 3-6  replaces 2 good sheets too

    Good sheets to pull
      sheets 4-5  V2  V3

    Fonts and forms
      font  body  v1  6 bytes

    Paper
      tray 2  A5 perforated  4 sheets

    """
  with_vouchers(() => {
    expect run_command("cut a.job --document Vouchers --except 4-5 -o b.job")
      == CommandResult { stdout: expected }
  })
}

test "excepting sheets is the same as not asking for them, indivisible or not" with scenarios {
  (options, left) = each(
    ("--sheets 2-4 --except 3-4", "2"),
    ("--sheets 3-6 --except 4-5", "3,6"),
    ("--sheets 3 --except 4,10", "3"),
  )
  with_vouchers(() => {
    report = run_command("cut a.job --sheets {left} -o left.job").stdout
    expect run_command("cut a.job {options} -o b.job") == CommandResult { stdout: report }
    expect read_file_bytes("b.job") == read_file_bytes("left.job")

    shown = run_command("show a.job --sheets {left}").stdout
    expect run_command("show a.job {options}") == CommandResult { stdout: shown }
  })
}

test "show with --except alone prints the rest of the job" with scenarios {
  expected = """
    document Ann
      document Statement
        sheet 1: tray 1, A4 white, long-edge
          front: p1
          back: p2
    document Cy
      sheet 10: tray 1, A4 white, long-edge
        front: Reply, 1-2
        back is blank

    """
  with_vouchers(() => {
    expect run_command("show a.job --except 2-9") == CommandResult { stdout: expected }
  })
}

test "an --except that's past the end or leaves nothing is refused, and nothing is written"
    with scenarios {
  none_left = "a.job: there are no sheets left after --except"
  past_end = "a.job: there's no sheet 11, since the job has 10 sheets"
  refused = [
    ("--document Bo --except 7-9", none_left),
    ("--sheets 4 --except 4", none_left),
    ("--sheets 9-11 --except 11", past_end),
    ("--sheets 1 --except 11", past_end),
    ("--page V1 --except 1-11", past_end),
    ("--except 9-12 --sheets 11", past_end),
    ("--page V9 --except 1-11", `a.job: the page "V9" was not found`),
    (
      "--document Statement --except 1-2",
      `a.job: the document "Statement" is ambiguous, with 2 matches: `
        + "sheets 1-2 (Ann > Statement), sheets 7-8 (Bo > Statement)",
    ),
    (
      "--sheets 1 --except 0",
      "--except has to be sheet numbers from 1, such as 120-380,402 (see --help)",
    ),
  ]
  with_vouchers(() => {
    for (options, message) in refused {
      expect run_command("cut a.job {options} -o d.job") == refusal(2, message)
      expect run_command("show a.job {options}") == refusal(2, message)
    }

    expect run_command("show a.job --except 1-10") == refusal(2, none_left)
    expect run_command("show a.job --except 11") == refusal(2, past_end)
    expect run_command("cut a.job --except 1 -o d.job")
      == refusal(2, "--sheets, --page, --document, --after or --before is needed (see --help)")
    expect read_file_bytes("d.job") is none
  })
}

test "a bad job exits with 1, even if no sheets would be left" with scenarios {
  options = each("--sheets 1 --except 1", "--page a --except 1", "--sheets 1 --except 2")
  with_vouchers(() => {
    write_file("open.job", job_file.encode(records_of("load 1 A4; page a; end page; document d")))
    expected = refusal(1, "open.job: at its end, a document hasn't ended")
    expect run_command("cut open.job {options} -o b.job") == expected
    expect run_command("show open.job {options}") == expected
  })
}

test "without --except, a job that has no sheets can still be shown" with scenarios {
  with_vouchers(() => {
    write_file("empty.job", job_file.encode([]))
    expect run_command("show empty.job") == CommandResult {}
  })
}

test "the help of cut and show gives --except" with scenarios {
  command = each("cut", "show")
  with_vouchers(() => {
    expect run_command("{command} --help").stdout.contains("\n  --except SHEETS  ")
  })
}
