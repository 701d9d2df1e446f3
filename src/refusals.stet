// What a person is told when their command is refused.
import ./job { JobError }
import ./requests { Refusal }
import ./totals { money_text }

pub fn of_request(refusal: Refusal) -> Text {
  match refusal {
    :too_late(number) => "too late: this change has been issued as order {number}"
    :unknown_trade(trade) => "the policy has no trade named {trade}"
    :unknown_role(role) => "the policy has no role named {role}"
    :unknown_revision(revision) => "this change has no revision {revision}"
    :missing_fingerprint => "a real job needs the --fingerprint of the revision that you read"
    // Giving the right one here would invite a retry without a second look.
    :wrong_fingerprint(revision) => {
      "this change has no revision {revision} with that fingerprint, so read it again"
    }
    :not_your_role(role) => "you don't hold the role {role}"
    :role_not_needed(role) => "this change doesn't need the role {role}"
    :revised_since_seen(field) => "a later revision changed the {field.name}, so read it first"
    :role_is_filled(role, by) => "{by} has already approved as {role}"
    :second_role(first) => "you've already approved as {first}, and nobody may fill two roles"
    :nothing_revised => "that revision would change nothing"
    :not_latest(latest) => "only the latest revision can be undone, and that's revision {latest}"
    :nothing_to_undo => "there's nothing to undo, since revision 1 is the proposal"
    :nothing_to_withdraw(role) => "you have no approval as {role} to withdraw"
    :over_contingency(excess) => "the order would overspend the contingency by {money_text(excess)}"
  }
}

pub fn of_job(error: JobError) -> Text {
  match error {
    :already_a_job => "that folder already has another policy"
    :name_is_taken(name) => "there's already a change named {name}"
    :in_the_way(path) => "{path} is in the way, though it has no entries"
    :unknown_change(name) => "there's no change named {name}"
    :unknown_account(uid) => "your account (uid {uid}) isn't in the policy"
    :unknown_person(name) => "the policy has nobody named {name}"
    :not_a_practice_job => "--as only works in a practice job"
    :not_the_owner => "only the owner of the job's folder, or root, may replace its policy"
    :switches_practice => "a new policy can't switch the job between practice and real"
  }
}
