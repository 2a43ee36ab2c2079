// Mailing a lab's quality managers the lines that a recheck flagged, cleared or found unsupported.
//
// A recheck is *untold* until the relay has accepted its mail for a manager. Meanwhile, that mail
// is also queued for each new manager.
import error
import json { Json }
import settings
import smtp
import server/http
import server/jobs
import server/mail
import server/saved_state { Tx }
import ./access { Viewer }
import ./letters { Letter }
import ./mailing
import ./state { database, State, Untold }

// A job holds only ids, so that each try asks whether the manager may still see the lines.
// Someone who's dismissed and appointed again may have a job left from before, so only the job of
// their latest `round` sends anything.
data Notice { lab: Text, recheck: Text, manager: Text, round: Int = 0 }
Notice is Json { is_saved = true }

data Notices {}

Notices is jobs.Queue {
  name = "notices"
  Value = Notice
}

// A mail that the relay has refused outright. `mail_id` is the one from its first try, so that its
// Message-ID stays the same.
data Refused { notice: Notice, mail_id: Text }

Refused is Json {
  is_saved = true
  mail_id as "key"
}

// These have a queue of their own, so that they're tried less often and hold up no other mail.
data Refusals {}

Refusals is jobs.Queue {
  name = "refused notices"
  Value = Refused
}

const wait_after_refusal = 1h

pub fn add_jobs(edit router: http.Router<Text>) {
  options = jobs.Options { give_up: :after(720h), try_timeout: mail.try_timeout }
  router.background(() => Notices {}.run(database, :one_peer, send, record, options))

  hourly = jobs.Options { ..options, waits: [wait_after_refusal], max_concurrent: 8 }
  router.background(() => Refusals {}.run(database, :exact, send_again, record_again, hourly))
}

// Call this in the change that finishes the recheck.
pub fn queue(edit state: State, edit tx: Tx, lab: Str, recheck: Str) {
  claim state.untold.row((lab, recheck)) is not none
  claim state.untold.differs_only_at((old state).untold, (lab, recheck))
  claim identical(state, State { ..old state, untold: state.untold })
  claim every key: (Text, Text) {
    if key.0 == lab and state.managers.row(key) is not none {
      any queue_notice(_, notice) returned _ {
        notice.lab == lab and notice.recheck == recheck and notice.manager == key.1
      }
    }
  }

  state.untold.put((lab, recheck), Untold {})
  for (_, manager) in state.managers.all().under(lab).keys() {
    queue_notice(edit tx, Notice { lab, recheck, manager })
  }
}

// Call this in the change that makes someone the lab's manager, unless they already were.
pub fn queue_untold(edit state: State, edit tx: Tx, lab: Str, manager: Str) {
  claim identical(state, State { ..old state, rounds: state.rounds })
  claim every key: (Text, Text, Text) {
    (state.rounds.row(key) != (old state).rounds.row(key))
      == (key.0 == lab and key.2 == manager and state.untold.row((lab, key.1)) is not none)
  }

  claim every key: (Text, Text) {
    if key.0 == lab and state.untold.row(key) is not none {
      any queue_notice(_, notice) returned _ {
        (notice.lab, notice.recheck, notice.manager) == (lab, key.1, manager)
          and state.rounds.row((lab, key.1, manager)) == some(notice.round)
      }
    }
  }

  untold = state.untold.all().under(lab).keys()
  for done, (_, recheck) in untold {
    invariant every key: (Text, Text, Text) {
      if key.0 == lab and key.2 == manager and untold[..done].has((lab, key.1)) {
        state.rounds.row(key) != (old state).rounds.row(key)
      } else {
        state.rounds.row(key) == (old state).rounds.row(key)
      }
    }

    invariant every key in untold[..done] {
      any queue_notice(_, notice) returned _ {
        (notice.lab, notice.recheck, notice.manager) == (lab, key.1, manager)
          and state.rounds.row((lab, key.1, manager)) == some(notice.round)
      }
    }

    round = latest_round(state, lab, recheck, manager) + 1
    state.rounds.put((lab, recheck, manager), round)
    queue_notice(edit tx, Notice { lab, recheck, manager, round })
  }
}

// Round 0 is the mail that's queued as the recheck finishes.
fn latest_round(state: State, lab: Str, recheck: Str, manager: Str) -> Int {
  state.rounds.get((lab, recheck, manager)) else 0
}

fn queue_notice(edit tx: Tx, notice: Notice) { Notices {}.add(edit tx, notice.lab, notice) }

data Recipient { email: Text, viewer: Viewer }

// A mail is withheld if a later round has taken its place, or if its manager has been dismissed or
// is a former admin, who may have a seat that an earlier build gave them.
fn recipient_if_due(state: State, notice: Notice) -> Recipient? {
  if notice.round != latest_round(state, notice.lab, notice.recheck, notice.manager) { return none }
  viewer = try access.viewer_for_member(state, notice.manager, notice.lab)
  member = database.members().get(notice.manager) else panic("accounts are never removed")
  if member.disabled { return none }
  Recipient { email: member.name, viewer }
}

// What came of a try that didn't fail.
type Delivery = accepted | withheld | refused(mail_id: Text, reason: error.Error)

fn send(job: jobs.Job<Notice>) -> Delivery {
  claim if succeeds and result is :accepted { deliver(job.value, _) returned :accepted }

  deliver(job.value, job.idempotency_key)
}

fn record(edit state: State, edit tx: Tx, notice: Notice, delivery: Delivery) {
  claim state.untold.differs_only_at((old state).untold, (notice.lab, notice.recheck))
  claim if delivery is not :accepted { identical(state, old state) }

  tx.allow_when_full()
  match delivery {
    :accepted => state.untold.remove((notice.lab, notice.recheck))
    :withheld => {}
    :refused(mail_id, reason) => {
      tx.log_after_commit("a recheck's mail will be tried every hour: {reason}")
      Refusals {}.add(edit tx, notice.lab, Refused { notice, mail_id })
    }
  }
}

fn send_again(job: jobs.Job<Refused>) -> Delivery {
  claim if succeeds and result is :accepted { deliver(job.value.notice, _) returned :accepted }

  // A job is due as soon as it's added.
  left = job.added_at + wait_after_refusal - Clock.now()
  if left > 0s { fail jobs.again_in(left) }

  delivery = deliver(job.value.notice, job.value.mail_id)
  if delivery is :refused(_, reason) { fail reason }
  delivery
}

fn record_again(edit state: State, edit tx: Tx, refused: Refused, delivery: Delivery) {
  claim if delivery is not :accepted { identical(state, old state) }

  record(edit state, edit tx, refused.notice, delivery)
}

fn deliver(notice: Notice, mail_id: Str) -> Delivery {
  claim if succeeds and result is :accepted { mail.try_send returned :done(_) }

  recipient = recipient_if_due(database.state(), notice) else return :withheld

  // Findings never change, so every try sends the same mail, and mailboxes can hide a second copy.
  verdict = mail.try_send(mail_id, message_for(recipient, notice.recheck))
  if verdict is :give_up(reason, _) { return :refused(mail_id, reason) }
  jobs.require_sent(verdict)
  :accepted
}

fn message_for(recipient: Recipient, recheck: Str) -> smtp.Mail {
  address = smtp.Address.parse_international(recipient.email)
    else fail jobs.give_up(error.other("a manager's address can't be mailed"))
  Letter { subject, text } = letters.write(database.state(), recipient.viewer, recheck)
  smtp.Mail {
    sender: smtp.Mailbox { name: "", address: settings.Given<mailing.Sender>.get().address },
    to: [smtp.Mailbox { name: "", address }],
    subject,
    text,
  }
}
