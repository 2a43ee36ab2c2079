// Mailing a lab's quality managers the lines that a recheck found to exceed their claim.
import error
import json { Json }
import settings
import smtp
import server/http
import server/jobs
import server/mail
import server/saved_state { Tx }
import ./access
import ./mailing
import ./state { database, Finding, State }

// A job holds only ids, so that each try asks whether the manager may still see the lines.
data Notice { lab: Text, recheck: Text, manager: Text }
Notice is Json { is_saved = true }

data Notices {}

Notices is jobs.Queue {
  name = "notices"
  Value = Notice
}

pub fn add_jobs(edit router: http.Router<Text>) {
  options = jobs.Options { give_up: :after(720h), try_timeout: mail.try_timeout }
  router.background(() => Notices {}.run_calls(database, :one_peer, send, options))
}

// Call this in the change that finishes the recheck.
pub fn queue(state: State, edit tx: Tx, lab: Str, recheck: Str) {
  claim every key: (Text, Text) {
    if key.0 == lab and state.managers.row(key) is not none {
      any queue_notice(_, notice) returned _ {
        notice.lab == lab and notice.recheck == recheck and notice.manager == key.1
      }
    }
  }

  for (_, manager) in state.managers.all().under(lab).keys() {
    queue_notice(edit tx, Notice { lab, recheck, manager })
  }
}

fn queue_notice(edit tx: Tx, notice: Notice) { Notices {}.add(edit tx, notice.lab, notice) }

fn send(job: jobs.Job<Notice>) {
  Letter { subject, text } = letter_for(database.state(), job.value) else return
  member = database.members().get(job.value.manager) else panic("accounts are never removed")
  address = smtp.Address.parse_international(member.name)
    else fail jobs.give_up(error.other("a manager's address can't be mailed"))
  message = smtp.Mail {
    sender: smtp.Mailbox { name: "", address: settings.Given<mailing.Sender>.get().address },
    to: [smtp.Mailbox { name: "", address }],
    subject,
    text,
  }

  // Findings never change, so every try sends the same mail, and mailboxes can hide a second copy.
  jobs.require_sent(mail.try_send(job.idempotency_key, message))
}

data Letter { subject: Text, text: Text }

// Returns none if the manager has been dismissed.
fn letter_for(state: State, notice: Notice) -> Letter? {
  viewer = try access.viewer_for_member(state, notice.manager, notice.lab)
  lab = state.labs.get(notice.lab) else panic("labs are never removed")
  recheck = viewer.recheck(state, notice.recheck) else panic("rechecks are never removed")

  var text = "Standard {recheck.standard} has a new certificate, {recheck.certificate}.\n"
  text.add("Lines recomputed: {recheck.recomputed}\nLines over their claim: {recheck.flagged}\n\n")
  for row in state.findings.all().under((notice.lab, notice.recheck)) {
    finding = viewer.open(row.value())
    if finding.outcome.is_flagged { text.add(entry(row.key().2, finding)) }
  }

  text.add("\nThe full recheck: GET /labs/{notice.lab}/rechecks/{notice.recheck}/lines.csv\n")
  Letter {
    subject: "{lab.name}: {recheck.flagged.with_noun("line", "lines")} over the accredited claim",
    text,
  }
}

fn entry(line: Str, finding: Finding) -> Text {
  remark = if finding.previous.is_flagged { " (already flagged)" } else { "" }
  "- {line}: {finding.quantity}, {finding.range}\n"
    + "  {finding.outcome.expanded_text()} {finding.unit} exceeds {finding.accredited}{remark}\n"
}
