// Who is due a recheck's mail. letters.stet words it, and deliveries.stet sends it.
//
// A recheck is *untold* until the relay has accepted its mail for a manager. Meanwhile, that mail
// is also queued for each new manager.
import json { Json }
import server/jobs
import server/saved_state { Tx }
import ./access { Viewer }
import ./state { database, RecheckKey, RoundKey, SeatKey, State, Untold }

// A job holds only ids, so that each try asks whether the manager may still see the lines.
// Someone who's dismissed and appointed again may have a job left from before, so only the job of
// their latest `round` sends anything.
pub data Notice { lab: Text, recheck: Text, manager: Text, round: Int = 0 }
pub Notice is Json { is_saved = true }

pub data Notices {}

pub Notices is jobs.Queue {
  name = "notices"
  Value = Notice
}

// Call this in the change that finishes the recheck.
pub fn queue(edit state: State, edit tx: Tx, lab: Str, recheck: Str) {
  claim state.untold.row((lab, recheck)) is not none
  claim state.untold.differs_only_at((old state).untold, (lab, recheck))
  claim identical(state, State { ..old state, untold: state.untold })
  claim every key: SeatKey {
    (its_lab, manager) = key
    if its_lab == lab and state.managers.row(key) is not none {
      any queue_notice(_, notice) returned _ {
        notice.lab == lab and notice.recheck == recheck and notice.manager == manager
      }
    }
  }

  state.untold.put((lab, recheck), Untold {})
  for (_, manager) in state.managers.all().under(lab).keys() {
    queue_notice(edit tx, Notice { lab, recheck, manager })
  }
}

// Call this in the change that makes someone the lab's manager, unless they already were.
pub fn queue_untold(edit state: State, edit tx: Tx, lab: Str, manager: Str) {
  claim identical(state, State { ..old state, rounds: state.rounds })
  claim every key: RoundKey {
    (its_lab, its_recheck, its_manager) = key
    (state.rounds.row(key) != (old state).rounds.row(key))
      == (its_lab == lab
        and its_manager == manager
        and state.untold.row((lab, its_recheck)) is not none)
  }

  claim every key: RecheckKey {
    (its_lab, its_recheck) = key
    if its_lab == lab and state.untold.row(key) is not none {
      any queue_notice(_, notice) returned _ {
        (notice.lab, notice.recheck, notice.manager) == (lab, its_recheck, manager)
          and state.rounds.row((lab, its_recheck, manager)) == some(notice.round)
      }
    }
  }

  untold = state.untold.all().under(lab).keys()
  for done, (_, recheck) in untold {
    invariant every key: RoundKey {
      (its_lab, its_recheck, its_manager) = key
      if its_lab == lab and its_manager == manager and untold[..done].has((lab, its_recheck)) {
        state.rounds.row(key) != (old state).rounds.row(key)
      } else {
        state.rounds.row(key) == (old state).rounds.row(key)
      }
    }

    invariant every key in untold[..done] {
      (_, its_recheck) = key
      any queue_notice(_, notice) returned _ {
        (notice.lab, notice.recheck, notice.manager) == (lab, its_recheck, manager)
          and state.rounds.row((lab, its_recheck, manager)) == some(notice.round)
      }
    }

    round = latest_round(state, lab, recheck, manager) + 1
    state.rounds.put((lab, recheck, manager), round)
    queue_notice(edit tx, Notice { lab, recheck, manager, round })
  }
}

// Round 0 is the mail that's queued as the recheck finishes.
fn latest_round(state: State, lab: Str, recheck: Str, manager: Str) -> Int {
  state.rounds.get((lab, recheck, manager)) else 0
}

fn queue_notice(edit tx: Tx, notice: Notice) { Notices {}.add(edit tx, notice.lab, notice) }

pub data Recipient { email: Text, viewer: Viewer }

// A mail is withheld if a later round has taken its place, or if its manager has been dismissed or
// is a former admin, who may have a seat that an earlier build gave them.
pub fn recipient_if_due(state: State, notice: Notice) -> Recipient? {
  if notice.round != latest_round(state, notice.lab, notice.recheck, notice.manager) { return none }
  viewer = try access.viewer_for_member(state, notice.manager, notice.lab)
  member = database.members().get(notice.manager) else panic("accounts are never removed")
  if member.disabled { return none }
  Recipient { email: member.name, viewer }
}
