// The recut command. This is the only module that touches files.
import cli
import io
import system
import ./cut { Cut }
import ./job_file { FileError, JobFile }
import ./layout { NoSheetsLeft, NoSuchSheet }
import ./listing
import ./playback { BadJob }
import ./preview { Preview }
import ./report
import ./sample
import ./selection { NameError, Request, Selection }

// Cuts self-contained reprints from a print job.
type Command =
  // write a reprint of spoiled sheets, and list its paper
  | cut(job: cli.File, Request, CutOptions)
  | sample(SampleOptions)                   // invent a long job to try
  | build(listing: cli.File, BuildOptions)  // make a job from a listing that was written by hand
  | show(job: cli.File, Request)            // print what lands on each sheet

data CutOptions {
  out: cli.File,  // where to write the reprint
}

data SampleOptions {
  out: cli.File,                 // where to write the job
  customers: Customers = 2_000,  // each gets about three sheets
  seed: Int = 1,                 // another seed gives another job
}

type Customers = Int where it >= 1

data BuildOptions {
  out: cli.File,  // where to write the job
}

Command is cli.Cli
CutOptions is cli.Cli { out as "-o --out FILE" }
SampleOptions is cli.Cli { out as "-o --out FILE" }
BuildOptions is cli.Cli { out as "-o --out FILE" }

table Problem | exit_code: u8 {
  bad_input   | 1
  bad_request | 2
  not_written | 3
}

data Failure { problem: Problem, message: Text }

fn main() -> u8 {
  command = cli.read<Command>("recut") catch e { return cli.report(e) }
  run(command) catch failure {
    return io.report(failure.problem.exit_code, "recut: {system.unquoted_line(failure.message)}")
  }

  0
}

fn run(command: Command) fails Failure {
  // A cut is given its own files, and the whole of its request.
  claim before cut_reprint(read, spoiled, written) {
    command is :cut(job, request, options)
      and read == job
      and spoiled == request
      and written == options.out
  }

  match command {
    :cut(job, request, options) => cut_reprint(job, request, options.out)
    :sample(options) => write_sample(options)
    :build(source, options) => build(source, options.out)
    :show(job, request) => show(job, request)
  }
}

fn cut_reprint(job: cli.File, request: Request, out: cli.File) {
  // Nothing is saved unless, once the work is done, --out is found not to be the job.
  claim before io.save(path, _, _) {
    job_file.encode returned _
      and after job_file.encode returned _ { io.is_same_file(job.path(), path) returned false }
  }

  claim never uses files except [files.read, io.save]

  // What's saved, and where, is the cut that was asked for, of the job that was read.
  claim before Cut.of(file, spans, excepted) {
    last Selection.of(file, request) returned selection
      and spans == selection.spans
      and excepted == selection.excepted
      and any io.read(path, _) returned contents {
        path == job.path() and file.records() == job_file.records_in(contents)
      }
  }

  claim before io.save(path, contents, _) {
    path == out.path() and last Cut.of returned cut and job_file.records_in(contents) == cut.records
  }

  // The report is of that same cut, and isn't made until the reprint is safely saved.
  claim before report.text_of(reported, _) {
    io.save returned _ and last Cut.of returned cut and cut == reported
  }

  claim before report.text_of(_, listed) {
    last Selection.of returned selection and listed == selection.named
  }

  claim if succeeds { io.save returned _ }
  claim if request.is_empty() { io.save never called }

  if request.is_empty() {
    fail bad_request("--sheets, --page, --document, --after or --before is needed (see --help)")
  }

  refuse_standard_output(out)
  original = stat_of(job)
  (cut, named) = with_job(job, file => {
    selected = Selection.of(file, request)
    (Cut.of(file, selected.spans, selected.excepted), selected.named)
  })

  reprint = job_file.encode(cut.records)
  refuse_to_overwrite(job, original, out)
  save(out, reprint)
  print(report.text_of(cut, named))
}

fn write_sample(options: SampleOptions) {
  refuse_standard_output(options.out)
  contents = sample.build(options.customers, options.seed)
  layout = playback.survey(job_file.open(contents)) catch _ { panic("a sample is a valid job") }
  save(options.out, contents)
  print("The job has {layout.sheet_count.with_noun("sheet", "sheets")}.\n")
}

fn build(source: cli.File, out: cli.File) {
  // Nothing is saved unless, once the work is done, --out is found not to be the listing.
  claim before io.save(path, _, _) {
    listing.build returned _
      and after listing.build returned _ { io.is_same_file(source.path(), path) returned false }
  }

  claim never uses files except [files.read, io.save]

  original = stat_of(source)
  contents = read_file(source)
  text = contents.utf8() else fail bad_input(source, "it isn't UTF-8 text")
  job = listing.build(text) catch e { fail bad_input(source, e.message()) }
  refuse_to_overwrite(source, original, out)
  save(out, job)
}

fn show(job: cli.File, request: Request) {
  with_job(job, file => {
    layout = playback.survey(file)
    selected = Selection.of(file, request)
    asked = if request.is_empty() {
      List.filled(layout.sheet_count, true)
    } else {
      layout.mark(selected.spans)
    }

    chosen = layout.leave_out(asked, selected.excepted)
    var preview = Preview()
    io.with_stdout(add => playback.each_chosen(file, chosen, (sheet_number, output) => {
      add(preview.text_of(output, sheet_number))
    }))
  })
}

// Opens a job for `work`, and words whatever goes wrong.
fn with_job<T: Owned>(
  job: cli.File,
  work: fn(
    JobFile,
  ) -> T fails FileError | BadJob | NoSuchSheet | NoSheetsLeft | NameError | io.Error,
) -> T {
  contents = read_file(job)
  work(job_file.open(contents)) catch failure {
    fail match failure {
      FileError(e) => bad_input(job, e.message())
      BadJob(e) => bad_input(job, e.message())
      NoSuchSheet(e) => bad_request("{job.text()}: {e.message()}")
      NoSheetsLeft(_) => bad_request("{job.text()}: there are no sheets left after --except")
      NameError(e) => bad_request("{job.text()}: {e.message()}")
      io.Error(e) => not_written(e)
    }
  }
}

fn read_file(file: cli.File) -> List<u8> {
  io.read(file.path()) catch e { fail bad_request(e.unquoted()) }
}

fn stat_of(file: cli.File) -> system.Stat? {
  io.stat(file.path()) catch e { fail bad_request(e.unquoted()) }
}

// `original` is the input as it was at the start, since it may have been moved to --out by now.
fn refuse_to_overwrite(input: cli.File, original: system.Stat?, out: cli.File) {
  replaced = io.stat(out.path()) catch e { fail not_written(e) }
  was_input = original is some(read) and replaced is some(found) and read.is_same_file(found)
  if was_input or leads_to(out, input.path()) {
    fail bad_request("--out would overwrite {input.text()}")
  }
}

// What a command prints mustn't land in the job that it saves, though both may be thrown away.
fn refuse_standard_output(out: cli.File) {
  if leads_to(out, "/dev/stdout") and not leads_to(out, "/dev/null") {
    fail bad_request("--out can't be standard output, since the report goes there")
  }
}

fn leads_to(out: cli.File, path: Path) -> Bool {
  io.is_same_file(path, out.path()) catch e { fail not_written(e) }
}

fn save(out: cli.File, contents: [u8]) {
  io.save(out.path(), contents) catch e { fail not_written(e) }
}

fn print(text: Str) {
  io.with_stdout(add => add(text)) catch e { fail not_written(e) }
}

fn bad_input(file: cli.File, message: Str) -> Failure {
  Failure { problem: :bad_input, message: "{file.text()}: {message}" }
}

fn bad_request(message: Str) -> Failure { Failure { problem: :bad_request, message } }

fn not_written(error: io.Error) -> Failure {
  Failure { problem: :not_written, message: error.unquoted() }
}
