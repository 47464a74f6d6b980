// The files in example/, for tests to start from.
import json
import ./job { Job }

pub const job_json: Str = embed "../example/job.json"

pub fn sample_job() -> Job {
  json.decode_strict<Job>(job_json) catch e { panic("{e}") }
}
