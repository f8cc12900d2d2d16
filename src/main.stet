// The recut command. This is the only module that touches files.
import cli
import io
import system
import ./job_file { FileError }
import ./listing
import ./playback { BadJob }
import ./preview { Preview }

// Cuts self-contained reprints from a print job.
type Command =
  | build(listing: cli.File, Build)  // make a job from a listing that was written by hand
  | show(job: cli.File)              // print what lands on each sheet

data Build {
  out: cli.File,  // where to write the job
}

Command is cli.Cli
Build is cli.Cli { out as "-o --out FILE" }

table Problem | exit_code: u8 {
  bad_input   | 1
  bad_request | 2
  not_written | 3
}

data Failure { problem: Problem, message: Text }

fn main() -> u8 {
  command = cli.read<Command>("recut") catch e { return cli.report(e) }
  run(command) catch failure {
    return io.report(failure.problem.exit_code, "recut: {system.unquoted_line(failure.message)}")
  }

  0
}

fn run(command: Command) fails Failure {
  match command {
    :build(source, options) => build(source, options.out)
    :show(job) => show(job)
  }
}

fn build(source: cli.File, out: cli.File) {
  refuse_to_overwrite(source, out)
  contents = read_file(source)
  text = contents.utf8() else fail bad_input(source, "it isn't UTF-8 text")
  save(out, listing.build(text) catch e { fail bad_input(source, e.message()) })
}

fn show(job: cli.File) {
  contents = read_file(job)
  file = job_file.open(contents) catch e { fail bad_input(job, e.message()) }
  var preview = Preview(), sheet_number = 0
  io.with_stdout(add => playback.each_output(file, output => {
    if output is :sheet(_) { sheet_number += 1 }
    add(preview.text_of(output, sheet_number))
  })) catch failure {
    fail match failure {
      FileError(e) => bad_input(job, e.message())
      BadJob(e) => bad_input(job, e.message())
      io.Error(e) => not_written(e)
    }
  }
}

fn read_file(file: cli.File) -> List<u8> {
  io.read(file.path()) catch e { fail bad_request(e.unquoted()) }
}

fn refuse_to_overwrite(input: cli.File, out: cli.File) {
  is_same = io.is_same_file(input.path(), out.path()) catch e { fail bad_request(e.unquoted()) }
  if is_same { fail bad_request("--out would overwrite {input.text()}") }
}

fn save(out: cli.File, contents: [u8]) {
  io.save(out.path(), contents) catch e { fail not_written(e) }
}

fn bad_input(file: cli.File, message: Str) -> Failure {
  Failure { problem: :bad_input, message: "{file.text()}: {message}" }
}

fn bad_request(message: Str) -> Failure { Failure { problem: :bad_request, message } }

fn not_written(error: io.Error) -> Failure {
  Failure { problem: :not_written, message: error.unquoted() }
}
