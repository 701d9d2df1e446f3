// approvals JOB COMMAND
import cli
import io
import system
import ./job { JobError }
import ./policy { InvalidPolicy }

// Gathers approvals for changes to a building job, and issues their orders.
data Arguments { job: cli.File, command: Command }

type Command =
  | init(policy: cli.File)  // set up the job's folder

Arguments is cli.Cli { job as "JOB", command as "COMMAND" }

const refused: u8 = 1
const bad_input: u8 = 2
const file_trouble: u8 = 3

// Returns what to print. That waits until the job is unlocked, so a slow reader holds nobody up.
fn run(path: Path, command: Command) -> Text {
  match command {
    :init(policy) => "Set up {job.init(path, io.read(policy.path())).job}.\n"
  }
}

fn complain(exit_code: u8, message: Str) -> u8 {
  io.report(exit_code, "approvals: {system.unquoted_line(message)}")
}

fn main() -> u8 {
  arguments = cli.read<Arguments>("approvals", reject_repeats: true) catch e {
    return cli.report(e)
  }

  output = run(arguments.job.path(), arguments.command) catch failure {
    return match failure {
      JobError(_) => complain(refused, "that folder already has another policy")
      InvalidPolicy(e) => complain(bad_input, "the policy has a mistake: {e.reason}")
      io.Error(e) => complain(file_trouble, e.unquoted())
    }
  }

  io.write_stdout(output) catch e {
    return complain(file_trouble, "the command was carried out, but its output was lost: {e}")
  }

  0
}
