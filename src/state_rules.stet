// The rules that every change to the stored data has to keep.
part of state

pub State is saved_state.Stored {
  keeps_members = true
  keeps_jobs = true

  // This runs after every change, whichever route or job made it. If a rule is broken, nothing is
  // saved.
  //
  // `guard_rule` and `keeps_rule` both test their rule here. The `proved require` after a
  // `keeps_rule` never runs, and has `stet prove` show that no route or job can break that rule.
  // Each has a line of its own, so that a proof which fails points to its rule.
  fn rules(before: State, after: State, edit tx: Tx) {
    // A new table won't compile until it's listed here, so that its rules aren't forgotten.
    State {
      labs: _,
      managers: _,
      standards: _,
      certificates: _,
      lines: _,
      assessments: _,
      rechecks: _,
      findings: _,
      // No rule that runs looks at these three, which only keep track of walks and mail. The
      // claims in walk.stet, notices.stet and deliveries.stet say how they change.
      renames: _,
      untold: _,
      rounds: _,
    } = after

    is_staff = tx.role >= staff_role
    var is_kept = tx.keeps_rule(
      "only staff register labs and choose their managers",
      staff_keep_labs(before, after, is_staff),
    )
    proved require is_kept

    is_kept = tx.keeps_rule("staff aren't appointed as managers", staff_stay_out(before, after, tx))
    proved require is_kept

    is_kept = tx.keeps_rule(
      "only staff add to the register, and nobody alters it",
      register_only_grows(before, after, is_staff),
    )
    proved require is_kept

    is_kept = tx.keeps_rule(
      "a new certificate becomes its standard's current one",
      newest_is_current(before, after),
    )
    proved require is_kept

    is_kept = tx.keeps_rule(
      "only a lab's managers change its lines",
      managers_keep_lines(before, after, tx.user_id),
    )
    proved require is_kept

    // A rename computes nothing, so its line may still await a recheck.
    tx.guard_rule(
      "a line is saved with a result from the current certificates",
      touched_lines_are_up_to_date(before, after) or is_one_rename(before, after),
    )

    tx.guard_rule(
      "a result changes only with its line or a certificate that it cites",
      others_keep_results(before, after),
    )

    is_kept = tx.keeps_rule("rechecks and their findings are kept", history_is_kept(before, after))
    proved require is_kept

    is_kept =
      tx.keeps_rule("a recheck's counts are those of its findings", counts_add_up(before, after))
    proved require is_kept

    // The prover can't follow a batch's walk of the index, so this isn't proved.
    tx.guard_rule(
      "a finished recheck leaves no line on an older certificate",
      none_left_behind(before, after),
    )

    tx.guard_rule(
      "a lab has at most 10,000 lines",
      labs_are_within_limit(before, after),
      message: "A lab may have up to 10,000 lines.",
    )

    // These would take too long to test at every change, so they're only proved.
    if not tx.skips_proof {
      proved require promises.saves_current_results(before, after)
        or promises.only_renames_a_line(before, after)
      proved require promises.saves_no_repeats(before, after)
        or promises.only_renames_a_line(before, after)
      proved require promises.records_what_it_saves(before, after)
      proved require promises.rechecks_every_citing_lab(before, after)
      proved require promises.only_corrections_go_back(before, after)
      proved require promises.tells_new_managers(before, after)
      proved require if promises.flags_follow_claims(before) { promises.flags_follow_claims(after) }
      proved require if promises.labs_are_registered(before) { promises.labs_are_registered(after) }
    }
  }
}

// Labs and the register.

fn staff_keep_labs(before: State, after: State, is_staff: Bool) -> Bool {
  after.labs.all_changes(before.labs, (_, _, _) => is_staff)
    and after.managers.all_changes(before.managers, (_, _, _) => is_staff)
}

// A seat opens the lab's rows to whoever holds it.
fn staff_stay_out(before: State, after: State, tx: Tx) -> Bool {
  after.managers.all_changes(before.managers, ((_, member), _, now) => {
    now is none or (tx.members.get(member)?.role else 0) < staff_role
  })
}

fn register_only_grows(before: State, after: State, is_staff: Bool) -> Bool {
  after.standards.all_changes(before.standards, (_, was, _) => is_staff and was is none)
    and after.certificates.all_changes(before.certificates, (_, was, _) => is_staff and was is none)
}

fn newest_is_current(before: State, after: State) -> Bool {
  after.certificates.all_changes(before.certificates, ((standard, edition), was, _) => {
    was is not none or edition == after.edition(standard)
  })
}

// Lines and their results.

fn managers_keep_lines(before: State, after: State, user: Str) -> Bool {
  after.lines.all_changes(before.lines, ((lab, _), _, _) => after.is_manager(lab, user))
}

// A line may be touched in either table.
fn touched_lines_are_up_to_date(before: State, after: State) -> Bool {
  after.lines.all_changes(before.lines, (key, _, _) => after.is_up_to_date(key))
    and after.assessments.all_changes(before.assessments, (key, _, _) => after.is_up_to_date(key))
}

// Whether a line and its assessment are both gone, or are both their lab's and cite the current
// certificates.
fn State.is_up_to_date(self, key: LineKey) -> Bool {
  (lab, _) = key
  reader = private_rows.read_as(lab)
  match (@lines.get(key), @assessments.get(key)) {
    (none, none) => true
    (some(stored_line), some(stored_assessment)) => {
      stored_line.read(reader) is some(line)
        and stored_assessment.read(reader) is some(assessment)
        and assessment.citations == @current_citations(line)
    }
    else => false
  }
}

// Whether the only change to the lines and their assessments is that one pair has moved, as it was,
// to an id that was free in its lab.
fn is_one_rename(before: State, after: State) -> Bool {
  (gone, added) = changed_lines(before, after)
  [from] = gone else return false
  [to] = added else return false
  ((from_lab, _), (to_lab, _)) = (from, to)
  from_lab == to_lab
    and after.lines.get(to) == before.lines.get(from)
    and after.assessments.get(to) == before.assessments.get(from)
    and not after.assessments.has(from)
    and after.assessments.all_changes(before.assessments, (key, _, _) => key == from or key == to)
}

// Returns the keys of the lines that were removed, and of those that were added. An edited line is
// in both lists.
fn changed_lines(before: State, after: State) -> (List<LineKey>, List<LineKey>) {
  var gone = List<LineKey>(), added = List<LineKey>()

  // This is only called to visit the changed rows. Each one passes, so its answer is always true.
  _ = after.lines.all_changes(before.lines, (key, was, now) => {
    if was is not none { gone.push(key) }
    if now is not none { added.push(key) }
    true
  })

  (gone, added)
}

fn others_keep_results(before: State, after: State) -> Bool {
  after.assessments.all_changes(before.assessments, (key, was, now) => {
    (lab, _) = key
    reader = private_rows.read_as(lab)
    was == now
      or after.lines.get(key) != before.lines.get(key)
      or citations_in(was, reader) != citations_in(now, reader)
  })
}

fn citations_in(stored: Private<Assessment>?, reader: Reader) -> List<Citation>? {
  (try (try stored).read(reader)).citations
}

fn labs_are_within_limit(before: State, after: State) -> Bool {
  after.lines.all_changes(before.lines, ((lab, _), _, _) => after.lines.count_under(lab) <= 10_000)
}

// Rechecks.

fn history_is_kept(before: State, after: State) -> Bool {
  after.findings.all_old_rows(before.findings, _ => false)
    and after.rechecks.all_changes(before.rechecks, (_, _, now) => now is not none)
}

// Counting is slow, so a batch's findings leave it to their recheck, whose counts have changed.
fn counts_add_up(before: State, after: State) -> Bool {
  in_rechecks = after.rechecks.all_changes(before.rechecks, ((lab, id), was, now) => {
    counts_in(now) == counts_in(was) or counts_in(now) == after.count_findings(lab, id)
  })

  in_rechecks and after.findings.all_changes(before.findings, ((lab, id, _), _, _) => {
    counts = counts_in(after.rechecks.get((lab, id)))
    counts != counts_in(before.rechecks.get((lab, id))) or counts == after.count_findings(lab, id)
  })
}

fn counts_in(stored: Private<Recheck>?) -> Counts {
  row = stored else return Counts {}
  recheck = row.read(private_rows.read_as(row.owner)) else panic("it's read as its owner")
  recheck.counts()
}

fn none_left_behind(before: State, after: State) -> Bool {
  after.rechecks.all_changes(before.rechecks, ((lab, _), _, now) => {
    reader = private_rows.read_as(lab)
    recheck = now?.read(reader) else return false
    recheck.finished_at is none or after.has_caught_up(recheck, reader)
  })
}

// Whether each of the reader's lines that cites the standard has a result from the recheck's
// certificate, or from a later one.
fn State.has_caught_up(self, recheck: Recheck, reader: Reader) -> Bool {
  standard = recheck.standard
  ((_, edition), _) =
    @certificates.find(it => it.number, (standard, recheck.certificate)) else return false
  @lines.all_with_key(it => it.cites, (standard, reader.owner)).keys().all(key => {
    citations = citations_in(@assessments.get(key), reader) else return false
    citations.any(used => used.standard == standard and used.edition >= edition)
  })
}
