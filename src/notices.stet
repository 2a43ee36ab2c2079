// Mailing a lab's quality managers the lines that a recheck flagged, cleared or found unsupported.
import error
import json { Json }
import settings
import smtp
import server/http
import server/jobs
import server/mail
import server/saved_state { Tx }
import ./access
import ./mailing
import ./state { database, Finding, State }

// A job holds only ids, so that each try asks whether the manager may still see the lines.
data Notice { lab: Text, recheck: Text, manager: Text }
Notice is Json { is_saved = true }

data Notices {}

Notices is jobs.Queue {
  name = "notices"
  Value = Notice
}

// A mail that the relay has refused outright. `key` is the one from its first try.
data Refused { notice: Notice, key: Text }
Refused is Json { is_saved = true }

// These have a queue of their own, so that they're tried less often and hold up no other mail.
data Refusals {}

Refusals is jobs.Queue {
  name = "refused notices"
  Value = Refused
}

const wait_after_refusal = 1h

pub fn add_jobs(edit router: http.Router<Text>) {
  options = jobs.Options { give_up: :after(720h), try_timeout: mail.try_timeout }
  router.background(() => Notices {}.run(database, :one_peer, send, keep_if_refused, options))

  hourly = jobs.Options { ..options, waits: [wait_after_refusal], max_concurrent: 8 }
  router.background(() => Refusals {}.run_calls(database, :exact, send_again, hourly))
}

// Call this in the change that finishes the recheck.
pub fn queue(state: State, edit tx: Tx, lab: Str, recheck: Str) {
  claim every key: (Text, Text) {
    if key.0 == lab and state.managers.row(key) is not none {
      any queue_notice(_, notice) returned _ {
        notice.lab == lab and notice.recheck == recheck and notice.manager == key.1
      }
    }
  }

  for (_, manager) in state.managers.all().under(lab).keys() {
    queue_notice(edit tx, Notice { lab, recheck, manager })
  }
}

fn queue_notice(edit tx: Tx, notice: Notice) { Notices {}.add(edit tx, notice.lab, notice) }

// What came of a try that didn't fail. `refused` has the mail's key.
type Delivery = accepted | withheld | refused(key: Text, reason: error.Error)

fn send(job: jobs.Job<Notice>) -> Delivery { deliver(job.value, job.idempotency_key) }

fn keep_if_refused(edit _state: State, edit tx: Tx, notice: Notice, delivery: Delivery) {
  tx.allow_when_full()
  if delivery is :refused(key, reason) {
    tx.log_after_commit("a recheck's mail will be tried every hour: {reason}")
    Refusals {}.add(edit tx, notice.lab, Refused { notice, key })
  }
}

fn send_again(job: jobs.Job<Refused>) {
  // A job is due as soon as it's added.
  left = job.added_at + wait_after_refusal - Clock.now()
  if left > 0s { fail jobs.again_in(left) }

  if deliver(job.value.notice, job.value.key) is :refused(_, reason) { fail reason }
}

fn deliver(notice: Notice, key: Str) -> Delivery {
  Letter { subject, text } = letter_for(database.state(), notice) else return :withheld
  member = database.members().get(notice.manager) else panic("accounts are never removed")

  // A former admin may have a seat that an earlier build gave them.
  if member.disabled { return :withheld }

  address = smtp.Address.parse_international(member.name)
    else fail jobs.give_up(error.other("a manager's address can't be mailed"))
  message = smtp.Mail {
    sender: smtp.Mailbox { name: "", address: settings.Given<mailing.Sender>.get().address },
    to: [smtp.Mailbox { name: "", address }],
    subject,
    text,
  }

  // Findings never change, so every try sends the same mail, and mailboxes can hide a second copy.
  verdict = mail.try_send(key, message)
  if verdict is :give_up(reason, _) { return :refused(key, reason) }
  jobs.require_sent(verdict)
  :accepted
}

data Letter { subject: Text, text: Text }

// Returns none if the manager has been dismissed.
fn letter_for(state: State, notice: Notice) -> Letter? {
  viewer = try access.viewer_for_member(state, notice.manager, notice.lab)
  lab = state.labs.get(notice.lab) else panic("labs are never removed")
  recheck = viewer.recheck(state, notice.recheck) else panic("rechecks are never removed")

  var text = "Standard {recheck.standard} has a new certificate, {recheck.certificate}.\n"
  text.add("Lines recomputed: {recheck.recomputed}\nLines over their claim: {recheck.flagged}\n")
  finished_at = recheck.finished_at else panic("only a finished recheck is mailed")
  text.add("Finished at: {finished_at}\n\n")
  key = (notice.lab, notice.recheck)
  for row in state.findings.all_with_key(it => it.flagged, key) {
    text.add(entry(row.key().2, viewer.open(row.value()), recheck.standard))
  }

  if recheck.unsupported > 0 {
    if recheck.flagged > 0 { text.add("\n") }
    text.add("Without a certified point:\n")
    for row in state.findings.all_with_key(it => it.unsupported, key) {
      text.add(entry(row.key().2, viewer.open(row.value()), recheck.standard))
    }
  }

  cleared = state.count_cleared(notice.lab, notice.recheck)
  if cleared > 0 {
    if recheck.flagged > 0 or recheck.unsupported > 0 { text.add("\n") }
    text.add("Back within their claim:\n")
    for row in state.findings.all_with_key(it => it.cleared, key) {
      text.add(entry(row.key().2, viewer.open(row.value()), recheck.standard))
    }
  }

  text.add("\nThe full recheck: GET /labs/{notice.lab}/rechecks/{notice.recheck}/lines.csv\n")
  (count, verdict) = if recheck.flagged > 0 {
    (recheck.flagged, "over the accredited claim")
  } else if recheck.unsupported > 0 {
    (recheck.unsupported, "without a certified point")
  } else {
    (cleared, "back within the accredited claim")
  }

  Letter { subject: "{lab.name}: {count.with_noun("line", "lines")} {verdict}", text }
}

// `standard` is the recheck's own.
fn entry(line: Str, finding: Finding, standard: Str) -> Text {
  Finding { quantity, range, unit, accredited, previous, changed_standards, .. } = finding
  var text = "- {line}: {quantity}, {range}\n"
  if finding.outcome is some(outcome) {
    verdict = if outcome.is_flagged { "exceeds" } else { "is within" }
    was_flagged = previous?.is_flagged == true
    remark = if outcome.is_flagged and was_flagged { " (already flagged)" } else { "" }
    text.add("  {outcome.expanded_text()} {unit} {verdict} {accredited}{remark}\n")
  } else {
    text.add("  Missing: {finding.missing_points.join(" ")}\n")
  }

  if changed_standards.any(changed => changed != standard) {
    text.add("  New certificates: {changed_standards.join(" ")}\n")
  }

  text
}
