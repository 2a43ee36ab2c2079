// What's proved of every change that a route or a job can make. None of this runs.
import time
import server/private_rows { Private }
import ./budget { Outcome }
import ./inputs
import ./scope { Assessment, Line }
import ./state {
  CertificateKey, Certificates, Finding, Findings, LineKey, PlaceKey, RecheckKey, RoundKey, SeatKey,
  State,
}

// A line that's saved or recomputed has the result that the current certificates give it.
pub spec fn saves_current_results(before: State, after: State) -> Bool {
  every key: LineKey {
    (line, assessment) = (after.lines.row(key), after.assessments.row(key))
    is_untouched = line == before.lines.row(key) and assessment == before.assessments.row(key)
    is_untouched or is_current(line, assessment, after.certificates)
  }
}

// The harm: a line that's saved or recomputed never has a result, and so never passes, while it
// cites an uncertainty that the current certificate doesn't give.
pub proof fn no_result_rests_on_an_uncertified_row(before: State, after: State, key: LineKey) {
  require saves_current_results(before, after)
  require after.lines.row(key) != before.lines.row(key)
    or after.assessments.row(key) != before.assessments.row(key)
  claim if opened(after.lines.row(key)) is some(line) {
    opened(after.assessments.row(key)) is some(assessment)
      and (assessment.outcome is none) == inputs.has_an_uncertified_row(after.certificates, line)
  }
}

// No standard's error counts twice in a line that's saved.
pub spec fn saves_no_repeats(before: State, after: State) -> Bool {
  every key: LineKey {
    if after.lines.row(key) != before.lines.row(key)
        and opened(after.lines.row(key)) is some(line) {
      scope.cites_each_once(line.contributions)
    }
  }
}

// A rename saves no line and recomputes none, so the two promises above make way for this one.
pub spec fn only_renames_a_line(before: State, after: State) -> Bool {
  any from: LineKey {
    any to: LineKey {
      ((from_lab, _), (to_lab, _)) = (from, to)
      from_lab == to_lab and moves_a_line(before, after, from, to)
    }
  }
}

// Whether a line and its result have moved to a free key, and nothing else that's shown has
// changed.
pub spec fn moves_a_line(before: State, after: State, from: LineKey, to: LineKey) -> Bool {
  before.lines.row(from) is not none
    and before.lines.row(to) is none
    and identical(after.lines.row(to), before.lines.row(from))
    and identical(after.assessments.row(to), before.assessments.row(from))
    and after.lines.row(from) is none
    and after.assessments.row(from) is none
    and identical(after, State {
      ..before,
      lines: after.lines,
      assessments: after.assessments,
      renames: after.renames,
    })
    and every key: LineKey {
      key == from
        or key == to
        or identical(after.lines.row(key), before.lines.row(key))
          and identical(after.assessments.row(key), before.assessments.row(key))
    }
}

// The present id of the line at this place of a recheck. That's the place itself, unless the line
// has been renamed since the recheck began.
pub spec fn id_of_line(state: State, key: PlaceKey) -> Text {
  (_, _, place) = key
  state.renames.row(key)?.id else place
}

// Whether the line with this id is at this place of a recheck, and is noted at no other.
pub spec fn is_only_place(state: State, place: PlaceKey, id: Text) -> Bool {
  (lab, recheck, _) = place
  id_of_line(state, place) == id and every other: PlaceKey {
    if is_place_in(other, lab, recheck)
        and state.renames.row(other) is some(rename)
        and rename.id == id {
      other == place
    }
  }
}

spec fn is_place_in(key: PlaceKey, lab: Text, recheck: Text) -> Bool {
  (its_lab, its_recheck, _) = key
  its_lab == lab and its_recheck == recheck
}

// A new finding has its line's text and claim, its results from before and after the change, and
// the standards whose certificates they differ in.
pub spec fn records_what_it_saves(before: State, after: State) -> Bool {
  every key: PlaceKey {
    (lab, _, _) = key
    id = id_of_line(before, key)
    if before.findings.row(key) is none and opened(after.findings.row(key)) is some(finding) {
      opened(after.lines.row((lab, id))) is some(line)
        and (finding.quantity, finding.range, finding.unit)
          == (line.quantity, line.range, line.unit)
        and finding.accredited == line.accredited
        and opened(before.assessments.row((lab, id))) is some(was)
        and opened(after.assessments.row((lab, id))) is some(now)
        and was.outcome == finding.previous
        and now.outcome == finding.outcome
        and now.missing_points == finding.missing_points
        and scope.names_what_changed(finding.changed_standards, was.citations, now.citations)
    }
  }
}

// A standard's next certificate starts a recheck in each lab that has a line which cites it.
pub spec fn rechecks_every_citing_lab(before: State, after: State) -> Bool {
  every key: CertificateKey {
    (standard, _) = key
    is_new = before.certificates.row(key) is none and before.standards.row(standard) is not none
    if is_new and after.certificates.row(key) is some(certificate) {
      starts_rechecks(before, after, standard, certificate.number)
    }
  }
}

// Only a correction makes a calibration current while a later one stands unreplaced.
pub spec fn only_corrections_go_back(before: State, after: State) -> Bool {
  every key: CertificateKey {
    (standard, _) = key
    if before.certificates.row(key) is none and after.certificates.row(key) is some(new) {
      new.replaces is not none
        or not has_later_standing(before.certificates, standard, new.calibrated_on)
    }
  }
}

// Whether the standard has a certificate from after this date, which none of its others replaces.
pub spec fn has_later_standing(
  certificates: Certificates,
  standard: Text,
  date: time.Date,
) -> Bool {
  any key: CertificateKey {
    is_edition_of(key, standard)
      and certificates.row(key) is some(later)
      and later.calibrated_on > date
      and every other: CertificateKey {
        if is_edition_of(other, standard) and certificates.row(other) is some(correction) {
          correction.replaces != some(later.number)
        }
      }
  }
}

pub spec fn is_edition_of(key: CertificateKey, standard: Text) -> Bool {
  (certified, _) = key
  certified == standard
}

// A new round of a recheck's mail begins exactly for a new manager, if it has reached nobody yet.
pub spec fn tells_new_managers(before: State, after: State) -> Bool {
  every key: RoundKey {
    (lab, recheck, manager) = key
    is_new =
      before.managers.row((lab, manager)) is none and after.managers.row((lab, manager)) is not none
    (after.rounds.row(key) != before.rounds.row(key))
      == (is_new and before.untold.row((lab, recheck)) is not none)
  }
}

// `rechecks_every_citing_lab` speaks of registered labs, and this says that there are no others.
pub spec fn labs_are_registered(state: State) -> Bool {
  in_seats = every key: SeatKey {
    (lab, _) = key
    if state.managers.row(key) is not none { state.labs.row(lab) is not none }
  }

  in_seats and every key: LineKey {
    (lab, _) = key
    if state.lines.row(key) is not none { state.labs.row(lab) is not none }
  }
}

pub proof fn labs_are_registered_on_a_new_server() { claim labs_are_registered(State {}) }

// Each flag was decided against the claim that's stored with it, which is the one that's shown.
pub spec fn flags_follow_claims(state: State) -> Bool {
  in_lines = every key: LineKey {
    if opened(state.lines.row(key)) is some(line)
        and opened(state.assessments.row(key)) is some(assessment)
        and assessment.outcome is some(outcome) {
      outcome.is_judged_against(line.accredited)
    }
  }

  in_lines and every key: PlaceKey {
    if opened(state.findings.row(key)) is some(finding) and finding.outcome is some(outcome) {
      outcome.is_judged_against(finding.accredited)
    }
  }
}

pub proof fn flags_follow_claims_on_a_new_server() { claim flags_follow_claims(State {}) }

pub spec fn starts_rechecks(
  before: State,
  after: State,
  standard: Text,
  certificate: Text,
) -> Bool {
  every key: LineKey {
    (lab, _) = key
    if after.labs.row(lab) is not none and cites(after.lines.row(key), standard) {
      starts_a_recheck(before, after, lab, standard, certificate)
    }
  }
}

pub spec fn starts_a_recheck(
  before: State,
  after: State,
  lab: Text,
  standard: Text,
  certificate: Text,
) -> Bool {
  any key: RecheckKey {
    (rechecked_lab, _) = key
    rechecked_lab == lab
      and before.rechecks.row(key) is none
      and opened(after.rechecks.row(key)) is some(recheck)
      and recheck.standard == standard
      and recheck.certificate == certificate
      and recheck.last_place == ""
      and recheck.finished_at is none
  }
}

pub spec fn cites(stored: Private<Line>?, standard: Text) -> Bool {
  opened(stored) is some(line) and line.cites(standard)
}

// Whether the only change to the rechecks is that some were added, with nothing counted yet.
pub spec fn only_starts_rechecks(before: State, after: State) -> Bool {
  every key: RecheckKey {
    identical(after.rechecks.row(key), before.rechecks.row(key))
      or before.rechecks.row(key) is none
        and opened(after.rechecks.row(key)) is some(recheck)
        and recheck.recomputed == 0
        and recheck.flagged == 0
        and recheck.unsupported == 0
  }
}

pub spec fn has_flagged_a_line(findings: Findings, lab: Text, recheck: Text) -> Bool {
  any key: PlaceKey { is_place_in(key, lab, recheck) and flags(findings.row(key)) }
}

pub spec fn has_an_unsupported_line(findings: Findings, lab: Text, recheck: Text) -> Bool {
  any key: PlaceKey {
    is_place_in(key, lab, recheck) and is_unsupported(findings.row(key))
  }
}

pub spec fn has_cleared_a_line(findings: Findings, lab: Text, recheck: Text) -> Bool {
  any key: PlaceKey { is_place_in(key, lab, recheck) and clears(findings.row(key)) }
}

pub spec fn flags(stored: Private<Finding>?) -> Bool {
  opened(stored) is some(finding) and finding.outcome is some(outcome) and outcome.is_flagged
}

pub spec fn is_unsupported(stored: Private<Finding>?) -> Bool {
  opened(stored) is some(finding) and finding.outcome is none
}

// Whether the line was flagged or unsupported before, and is now within its claim.
pub spec fn clears(stored: Private<Finding>?) -> Bool {
  opened(stored) is some(finding) and not passes(finding.previous) and passes(finding.outcome)
}

spec fn passes(outcome: Outcome?) -> Bool { outcome is some(found) and not found.is_flagged }

pub spec fn is_current(
  line: Private<Line>?,
  assessment: Private<Assessment>?,
  certificates: Certificates,
) -> Bool {
  saved = opened(line) else return true
  opened(assessment) is some(found) and inputs.is_current(found, certificates, saved)
}

// A row as its owner would read it.
pub spec fn opened<T: Copy>(stored: Private<T>?) -> T? {
  row = try stored
  row.read(private_rows.read_as(row.owner))
}
