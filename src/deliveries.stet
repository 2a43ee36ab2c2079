// Handing a recheck's mail to the relay, and trying again until it's accepted or 30 days pass.
import error
import json { Json }
import settings
import smtp
import server/http
import server/jobs
import server/mail
import server/saved_state { Tx }
import ./letters { Letter }
import ./mailing
import ./notices { Notice, Notices, Recipient }
import ./state { database, State }

// A mail that the relay has refused outright. `mail_id` is the one from its first try, so that its
// Message-ID stays the same.
data Refused { notice: Notice, mail_id: Text }

Refused is Json {
  is_saved = true
  mail_id as "key"
}

// These have a queue of their own, so that they're tried less often and hold up no other mail.
data Refusals {}

Refusals is jobs.Queue {
  name = "refused notices"
  Value = Refused
}

const keep_trying_for = 30 * 24h
const wait_after_refusal = 1h

pub fn add_jobs(edit router: http.Router<Text>) {
  options = jobs.Options { give_up: :after(keep_trying_for), try_timeout: mail.try_timeout }
  router.background(() => Notices {}.run(database, :one_peer, send, record, options))

  hourly = jobs.Options { ..options, waits: [wait_after_refusal], max_concurrent: 8 }
  router.background(() => Refusals {}.run(database, :exact, send_again, record_again, hourly))
}

// What came of a try that didn't fail.
type Delivery = accepted | withheld | refused(mail_id: Text, reason: error.Error)

fn send(job: jobs.Job<Notice>) -> Delivery {
  claim if succeeds and result is :accepted { deliver(job.value, _) returned :accepted }

  deliver(job.value, job.idempotency_key)
}

fn record(edit state: State, edit tx: Tx, notice: Notice, delivery: Delivery) {
  claim state.untold.differs_only_at((old state).untold, (notice.lab, notice.recheck))
  claim if delivery is not :accepted { identical(state, old state) }

  tx.allow_when_full()
  match delivery {
    :accepted => state.untold.remove((notice.lab, notice.recheck))
    :withheld => {}
    :refused(mail_id, reason) => {
      tx.log_after_commit("a recheck's mail will be tried every hour: {reason}")
      Refusals {}.add(edit tx, notice.lab, Refused { notice, mail_id })
    }
  }
}

fn send_again(job: jobs.Job<Refused>) -> Delivery {
  claim if succeeds and result is :accepted { deliver(job.value.notice, _) returned :accepted }

  // A job is due as soon as it's added.
  left = job.added_at + wait_after_refusal - Clock.now()
  if left > 0s { fail jobs.again_in(left) }

  delivery = deliver(job.value.notice, job.value.mail_id)
  if delivery is :refused(_, reason) { fail reason }
  delivery
}

fn record_again(edit state: State, edit tx: Tx, refused: Refused, delivery: Delivery) {
  claim if delivery is not :accepted { identical(state, old state) }

  record(edit state, edit tx, refused.notice, delivery)
}

fn deliver(notice: Notice, mail_id: Str) -> Delivery {
  claim if succeeds and result is :accepted { mail.try_send returned :done(_) }

  recipient = notices.recipient_if_due(database.state(), notice) else return :withheld

  // Findings never change, so every try sends the same mail, and mailboxes can hide a second copy.
  verdict = mail.try_send(mail_id, message_for(recipient, notice.recheck))
  if verdict is :give_up(reason, _) { return :refused(mail_id, reason) }
  jobs.require_sent(verdict)
  :accepted
}

fn message_for(recipient: Recipient, recheck: Str) -> smtp.Mail {
  address = smtp.Address.parse_international(recipient.email)
    else fail jobs.give_up(error.other("a manager's address can't be mailed"))
  Letter { subject, text } = letters.write(database.state(), recipient.viewer, recheck)
  smtp.Mail {
    sender: smtp.Mailbox { name: "", address: settings.Given<mailing.Sender>.get().address },
    to: [smtp.Mailbox { name: "", address }],
    subject,
    text,
  }
}
