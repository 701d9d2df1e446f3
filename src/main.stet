// approvals JOB COMMAND
import cli
import io
import system
import ./damage { Damage }
import ./job { Job, JobError, SaveFailed }
import ./policy { InvalidPolicy }
import ./refusals
import ./reports
import ./requests { Reading, Refusal, Request }
import ./setup
import ./terms { Edits, Line, Money, Name, Terms }
import ./turns { JobReplaced }

// Gathers approvals for changes to a building job, and issues their orders.
data Arguments {
  job: cli.File,
  acting_as: Name?,  // in a practice job, who to act as
  command: Command,
}

type Command =
  | init(policy: cli.File)  // set up the job's folder
  | policy(file: cli.File)  // replace the job's policy, and keep the outgoing one for its orders
  | propose(change: Name, Proposal)  // start a change
  | revise(change: Name, Edits)  // set some fields, and cancel the approvals that this affects
  | undo(change: Name, Mistake)  // take back a revision, and give back the approvals it canceled
  | approve(change: Name, role: Name, Seen)  // approve it, and issue the order if you're last
  | withdraw(change: Name, role: Name)  // take back your approval
  | status(change: Name)  // show who still has to approve a change, or its order
  | history(change: Name)  // show all that has happened to a change
  | list  // show where each change stands
  | log  // show every order, with the total so far

data Proposal {
  title: Line,  // a short label
  scope: Line,  // the work to be done
  trade: Name,  // one of the policy's trades
  cost: Money,  // such as 1250.50, or negative for a credit
  days: Int,    // days added to the schedule, or negative for days saved
}

// A Reading, as options. `--help` only shows the comments that are in this module.
data Seen {
  revision: Int,       // the revision that you read, as status shows it
  fingerprint: Text?,  // the fingerprint that was shown with it, which a real job requires
}

data Mistake {
  revision: Int,  // the revision to undo, which has to be the latest
}

Arguments is cli.Cli {
  job as "JOB", acting_as as "--as PERSON", command as "COMMAND"
}

// No other command saves an entry or an order.
claim never uses Job.save except [job.propose, job.submit]

// No command locks the job without then checking that it's still the one that was named.
claim never uses io.Folder.lock except [turns.take_turn]

claim never uses files except [
  files.read,
  setup.init,
  job.replace_policy,
  Job.open_to_read,
  Job.open_to_edit,
  turns.settle,
  Job.save,
  Job.leave_receipt,
]

const refused: u8 = 1
const bad_input: u8 = 2
const file_trouble: u8 = 3

data Output { text: Text, complaints: List<Text> = [], exit_code: u8 = 0 }

data Complaint { exit_code: u8, message: Text }

// Does the work, and puts any failure into words.
fn explaining<T>(
  work: fn() -> T fails Refusal | JobError | InvalidPolicy | Damage | JobReplaced | SaveFailed | io.Error,
) -> T fails Complaint {
  work() catch failure {
    (exit_code, message): (u8, Text) = match failure {
      Refusal(e) => (refused, refusals.of_request(e))
      JobError(e) => (refused, refusals.of_job(e))
      InvalidPolicy(e) => (bad_input, "the policy has a mistake: {e.reason}")
      Damage(e) => (file_trouble, e.message())
      JobReplaced(e) =>
        (file_trouble, "{e.path} was replaced while this command waited, so nothing was done")
      SaveFailed(e) => (file_trouble, "{e.cause.unquoted()} (status shows what was saved)")
      io.Error(e) => (file_trouble, e.unquoted())
    }

    fail Complaint { exit_code, message }
  }
}

fn submit(path: Path, change: Name, request: Request, acting_as: Name?) -> Text {
  outcome = job.submit(path, change, request, acting_as)
  reports.outcome(outcome.policies, outcome.step.after, outcome.earlier)
}

fn status(take opened: Job, name: Name) -> Text {
  state = opened.read_change(name)
  earlier = opened.totals_before(name)
  reports.status(opened.policies, state, earlier)
}

fn history(take opened: Job, name: Name) -> Text {
  state = opened.read_change(name)
  entries = reports.history(opened.policies, state.change)
  order = state.order else return entries
  earlier = opened.totals_before(name)
  entries + reports.issuance(opened.policies, order, state.change, earlier)
}

// A damaged change has a row that says so, and doesn't hide the others.
fn list(take opened: Job) -> Output {
  var rows = List<List<Text>>(), complaints = List<Text>(), exit_code: u8 = 0
  for name in opened.change_names() {
    (state, earlier) = (opened.read_change(name), opened.totals_before(name)) catch _ {
      rows.push([name, "", "", "can't be read (status says why)"])
      exit_code = file_trouble
      continue
    }

    rows.push(reports.summary(opened.policies, state, earlier))
  }

  // One order can spoil many rows, so it's named here too.
  if exit_code == file_trouble {
    explaining(() => opened.read_all_orders()) catch e { complaints.push(e.message) }
  }

  Output { text: reports.list(rows), complaints, exit_code }
}

// A damaged change is named, and doesn't hide the rest. Without an order, there would be no total.
fn log(take opened: Job) -> Output {
  opened.read_all_orders()
  var open = List<Terms>(), complaints = List<Text>()
  for name in opened.change_names() {
    state = explaining(() => opened.read_change(name)) catch e {
      complaints.push("{name} can't be read: {e.message}")
      continue
    }

    if state.order is none { open.push(state.change.terms) }
  }

  text = reports.log(opened.policies, opened.ledger, open)
  Output { text, exit_code: if complaints.is_empty() { 0 } else { file_trouble }, complaints }
}

// Returns what to print. That waits until the job is unlocked, so a slow reader holds nobody up.
fn run(path: Path, command: Command, acting_as: Name?) -> Output {
  text = match command {
    :init(policy) => "Set up {setup.init(path, io.read(policy.path())).job}.\n"
    :policy(file) => {
      job.replace_policy(path, io.read(file.path()))
      "Policy replaced.\n"
    }
    :propose(change, Proposal { title, scope, trade, cost, days }) => {
      outcome = job.propose(path, change, Terms { title, scope, trade, cost, days }, acting_as)
      reports.outcome(outcome.policies, outcome.step.after, outcome.earlier)
    }
    :revise(change, edits) => submit(path, change, :revise(edits), acting_as)
    :undo(change, Mistake { revision }) => submit(path, change, :undo(revision), acting_as)
    :approve(change, role, Seen { revision, fingerprint }) => {
      submit(path, change, :approve(role, Reading { revision, fingerprint }), acting_as)
    }
    :withdraw(change, role) => submit(path, change, :withdraw(role), acting_as)
    :status(change) => status(Job.open_to_read(path), change)
    :history(change) => history(Job.open_to_read(path), change)
    :list => return list(Job.open_to_read(path))
    :log => return log(Job.open_to_read(path))
  }

  Output { text }
}

fn complain(exit_code: u8, message: Str) -> u8 {
  io.report(exit_code, "approvals: {system.unquoted_line(message)}")
}

// The reader blames a cost's decimal places, whatever is wrong with it.
fn better_cost_error(error: cli.Error) -> cli.Error? {
  if error.reason != :invalid or "{error.name}" != "--cost" { return none }
  arguments = Env.args()
  written = (try arguments.get(try error.position)).trim_prefix("--cost=")
  if written.contains(",") { return cli.invalid("approvals", "--cost can't have a comma") }
  if terms.is_too_large(written) { return cli.invalid("approvals", "--cost is too large") }
  none
}

fn main() -> u8 {
  arguments = cli.read<Arguments>("approvals", reject_repeats: true) catch e {
    return cli.report(better_cost_error(e) else e)
  }

  path = arguments.job.path()
  output = explaining(() => run(path, arguments.command, arguments.acting_as)) catch e {
    return complain(e.exit_code, e.message)
  }

  io.write_stdout(output.text) catch e {
    return complain(file_trouble, "the command was carried out, but its output was lost: {e}")
  }

  for complaint in output.complaints { _ = complain(output.exit_code, complaint) }
  output.exit_code
}
