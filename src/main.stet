// roofquote measure JOB
import cli
import io
import json { Json }
import system
import ./job { Job }
import ./takeoff

// Works out a roofing quote.
data Options { command: Command }

type Command =
  | measure(job: cli.File)  // print the squares, bundles and rolls that a job needs

Options is cli.Cli { command as "COMMAND" }

// The ways that a run can fail.
table Problem | exit_code: u8 {
  bad_input   | 2
}

data Failure { problem: Problem, message: Text }

fn too_large() -> Failure {
  Failure { problem: :bad_input, message: "the job is too large" }
}

// An unknown field is refused, since a misspelled "valleys" would leave the roofer short.
fn read_json<T: Json + Owned>(file: cli.File) -> T {
  contents = io.read(file.path()) catch e { fail Failure { problem: :bad_input, message: "{e}" } }
  json.decode_strict<T>(contents) catch e {
    fail Failure { problem: :bad_input, message: "{file.path()}: {e}" }
  }
}

fn print_takeoff(job_file: cli.File) {
  job = read_json<Job>(job_file)
  report = takeoff.report(job) catch takeoff.TooLarge {} { fail too_large() }
  Console.print(report.trim_end())
}

fn main() -> u8 {
  options = cli.read<Options>("roofquote") catch e { return cli.report(e) }
  {
    match options.command {
      :measure(job_file) => print_takeoff(job_file)
    }
  } catch failure {
    return io.report(
      failure.problem.exit_code,
      "roofquote: {system.unquoted_line(failure.message)}",
    )
  }

  0
}
