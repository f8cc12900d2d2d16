// Runs a job's file through a press.
must only panic explicitly

import ./job_file { JobFile }
import ./press { JobError, Output, Press }

// The offset is that of the record at fault, or none if the job ends too early.
pub data BadJob { offset: Int?, error: JobError }

pub fn BadJob.message(self) -> Text {
  place = if @offset is some(offset) { "byte {offset}" } else { "its end" }
  "at {place}, {@error.message()}"
}

pub fn each_output<E>(file: JobFile, handle: fn(Output) fails E) {
  var press = Press()
  file.each_record((offset, record) => {
    press.obey(record) catch error { fail BadJob { offset, error } }
    press.unload(handle)
  })

  press.finish() catch error { fail BadJob { offset: none, error } }
  press.unload(handle)
}
