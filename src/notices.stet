// Mailing a lab's quality managers the lines that a recheck flagged, cleared or found unsupported.
import error
import json { Json }
import settings
import smtp
import server/http
import server/jobs
import server/mail
import server/saved_state { Tx }
import ./access
import ./mailing
import ./state { database, Finding, State }

// A job holds only ids, so that each try asks whether the manager may still see the lines.
data Notice { lab: Text, recheck: Text, manager: Text }
Notice is Json { is_saved = true }

data Notices {}

Notices is jobs.Queue {
  name = "notices"
  Value = Notice
}

pub fn add_jobs(edit router: http.Router<Text>) {
  options = jobs.Options { give_up: :after(720h), try_timeout: mail.try_timeout }
  router.background(() => Notices {}.run_calls(database, :one_peer, send, options))
}

// Call this in the change that finishes the recheck.
pub fn queue(state: State, edit tx: Tx, lab: Str, recheck: Str) {
  claim every key: (Text, Text) {
    if key.0 == lab and state.managers.row(key) is not none {
      any queue_notice(_, notice) returned _ {
        notice.lab == lab and notice.recheck == recheck and notice.manager == key.1
      }
    }
  }

  for (_, manager) in state.managers.all().under(lab).keys() {
    queue_notice(edit tx, Notice { lab, recheck, manager })
  }
}

fn queue_notice(edit tx: Tx, notice: Notice) { Notices {}.add(edit tx, notice.lab, notice) }

fn send(job: jobs.Job<Notice>) {
  Letter { subject, text } = letter_for(database.state(), job.value) else return
  member = database.members().get(job.value.manager) else panic("accounts are never removed")
  if member.disabled { return }  // A former admin may have a seat that an earlier build gave them.

  address = smtp.Address.parse_international(member.name)
    else fail jobs.give_up(error.other("a manager's address can't be mailed"))
  message = smtp.Mail {
    sender: smtp.Mailbox { name: "", address: settings.Given<mailing.Sender>.get().address },
    to: [smtp.Mailbox { name: "", address }],
    subject,
    text,
  }

  // Findings never change, so every try sends the same mail, and mailboxes can hide a second copy.
  jobs.require_sent(mail.try_send(job.idempotency_key, message))
}

data Letter { subject: Text, text: Text }

// Returns none if the manager has been dismissed.
fn letter_for(state: State, notice: Notice) -> Letter? {
  viewer = try access.viewer_for_member(state, notice.manager, notice.lab)
  lab = state.labs.get(notice.lab) else panic("labs are never removed")
  recheck = viewer.recheck(state, notice.recheck) else panic("rechecks are never removed")

  var text = "Standard {recheck.standard} has a new certificate, {recheck.certificate}.\n"
  text.add("Lines recomputed: {recheck.recomputed}\nLines over their claim: {recheck.flagged}\n\n")
  key = (notice.lab, notice.recheck)
  for row in state.findings.all_with_key(it => it.flagged, key) {
    text.add(entry(row.key().2, viewer.open(row.value()), recheck.standard))
  }

  if recheck.unsupported > 0 {
    if recheck.flagged > 0 { text.add("\n") }
    text.add("Without a certified point:\n")
    for row in state.findings.all_with_key(it => it.unsupported, key) {
      text.add(entry(row.key().2, viewer.open(row.value()), recheck.standard))
    }
  }

  cleared = state.count_cleared(notice.lab, notice.recheck)
  if cleared > 0 {
    if recheck.flagged > 0 or recheck.unsupported > 0 { text.add("\n") }
    text.add("Back within their claim:\n")
    for row in state.findings.all_with_key(it => it.cleared, key) {
      text.add(entry(row.key().2, viewer.open(row.value()), recheck.standard))
    }
  }

  text.add("\nThe full recheck: GET /labs/{notice.lab}/rechecks/{notice.recheck}/lines.csv\n")
  (count, verdict) = if recheck.flagged > 0 {
    (recheck.flagged, "over the accredited claim")
  } else if recheck.unsupported > 0 {
    (recheck.unsupported, "without a certified point")
  } else {
    (cleared, "back within the accredited claim")
  }

  Letter { subject: "{lab.name}: {count.with_noun("line", "lines")} {verdict}", text }
}

// `standard` is the recheck's own.
fn entry(line: Str, finding: Finding, standard: Str) -> Text {
  Finding { quantity, range, unit, accredited, previous, changed_standards, .. } = finding
  var text = "- {line}: {quantity}, {range}\n"
  if finding.outcome is some(outcome) {
    verdict = if outcome.is_flagged { "exceeds" } else { "is within" }
    was_flagged = previous?.is_flagged == true
    remark = if outcome.is_flagged and was_flagged { " (already flagged)" } else { "" }
    text.add("  {outcome.expanded_text()} {unit} {verdict} {accredited}{remark}\n")
  } else {
    text.add("  Missing: {finding.missing_points.join(" ")}\n")
  }

  if changed_standards.any(changed => changed != standard) {
    text.add("  New certificates: {changed_standards.join(" ")}\n")
  }

  text
}
