// These tests run the real main on a simulated machine.
import server/scenarios { CommandResult, read_file_bytes, run_command, start_command, write_file }

const letters: [u8] = embed "../examples/letters.txt"

// Runs a test's commands on a machine that has the example's listing, and the job built from it.
fn with_letters(scene: fn()) {
  scenarios.run(main, autostart: false, () => {
    write_file("letters.txt", letters)
    expect run_command("build letters.txt -o letters.job") == CommandResult {}
    scene()
  })
}

fn refusal(exit_code: u8, message: Str) -> CommandResult {
  CommandResult { exit_code, stderr: "recut: {message}\n" }
}

test "show prints each sheet with the versions that it uses" with scenarios {
  expected = """
    document Letter to Ann
      sheet 1: tray 1, A4 white, long-edge
        front: Ann 1, on letterhead v1 [logo v1]
          [body v1] Dear Ann,
        back is blank
    indivisible document Contract
      sheet 2: tray 2, A4 cream, long-edge
        front: Contract 1
          [body v1] The parties agree
        back: Contract 2
          [body v1] to the terms
          [body v2] as amended.
      document Schedule
        sheet 3: tray 2, A4 cream, long-edge
          front: Schedule 1
            [body v2] Fees
          back is blank
    document Letter to Bo
      sheet 4: tray 1, A4 white, long-edge
        front: Bo 1, on letterhead v1 [logo v2]
          [body v2] Dear Bo,
        back is blank

    """
  with_letters(() => {
    expect run_command("show letters.job") == CommandResult { stdout: expected }
  })
}

test "show --sheets prints just those sheets, inside their documents" with scenarios {
  expected = """
    indivisible document Contract
      document Schedule
        sheet 3: tray 2, A4 cream, long-edge
          front: Schedule 1
            [body v2] Fees
          back is blank

    """
  with_letters(() => {
    expect run_command("show letters.job --sheets 3") == CommandResult { stdout: expected }
    expect run_command("show letters.job --sheets 3-5")
      == refusal(2, "letters.job: there's no sheet 5, since the job has 4 sheets")
  })
}

test "a job's text can't send escapes to the terminal" with scenarios {
  with_letters(() => {
    write_file("bell.txt", "load 1 A4\npage a\u{1b}[2J\nend page")
    expect run_command("build bell.txt -o bell.job") == CommandResult {}
    expect run_command("show bell.job").stdout.ends_with("front: a\u{fffd}[2J\n")
  })
}

test "build says what's wrong, and writes nothing" with scenarios {
  with_letters(() => {
    write_file("bad.txt", "load 1 A4\nuse body\npage 1\ntext Hello")
    expect run_command("build bad.txt -o bad.job")
      == refusal(1, "bad.txt: at line 4, the font body is used before it's defined")
    expect read_file_bytes("bad.job") is none
    expect run_command("build letters.job -o bad.job")
      == refusal(1, "letters.job: it isn't UTF-8 text")
    expect run_command("build letters.txt -o ./letters.txt")
      == refusal(2, "--out would overwrite letters.txt")
  })
}

test "show refuses what isn't a whole, valid job" with scenarios {
  with_letters(() => {
    expect run_command("show missing.job") == refusal(2, "missing.job: no such file or folder")
    expect run_command("show letters.txt") == refusal(1, "letters.txt: it isn't a print job")

    write_file("stray.job", job_file.encode([:new_sheet, :end_page]))
    expect run_command("show stray.job") == refusal(1, "stray.job: at byte 8, no page has begun")
  })
}

test "a reader that goes away ends the tool with 141" with scenarios {
  with_letters(() => {
    process = start_command("show letters.job")
    process.close_output()
    expect process.wait_for_exit(1m) == 141
  })
}
