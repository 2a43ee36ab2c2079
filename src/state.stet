// The stored data, and the rules that it follows. Rows are kept in memory, and each change is
// synced to a log on disk before its response is sent.
import time
import server/private_rows { Private, Reader }
import server/saved_state { Tx }
import server/store
import ./budget { Outcome, StatedFreedom }
import ./certified { Value, Values }
import ./names { Label }
import ./number { Positive }
import ./promises
import ./scope { Assessment, Citation, Line }

pub data Lab { name: Label }

// A member's seat as a lab's quality manager. The key says all that there is to say.
pub data Manager {}
pub data ManagerIndexes { member: store.Index<Text> }

pub ManagerIndexes is store.Indexes<(Text, Text), Manager> {
  fn add_keys(edit self, key: (Text, Text), _manager: Manager) { @member.add(key.1) }
}

// The unit never changes, so that a budget's sensitivity suits each of the standard's certificates.
pub data Standard { name: Label, unit: Label }

// A correction has the number of the certificate that it `replaces`, which is the one before it.
pub data Certificate {
  number: Label,
  calibrated_on: time.Date,
  values: Values,
  replaces: Text? = none,
}

pub Certificate is store.Row {
  version = 2

  fn upgrade(take old: CertificateV1) -> Certificate {
    Certificate {
      number: old.number,
      calibrated_on: old.calibrated_on,
      values: :single(Value { uncertainty: :standard(old.uncertainty), freedom: old.freedom }),
      replaces: old.replaces,
    }
  }
}

data CertificateV1 {
  number: Label,
  calibrated_on: time.Date,
  uncertainty: Positive,
  freedom: StatedFreedom,
  replaces: Text? = none,
}

pub CertificateV1 is store.Row

pub data CertificateIndexes { number: store.Index<(Text, Text)> }

pub CertificateIndexes is store.Indexes<(Text, Int), Certificate> {
  fn add_keys(edit self, key: (Text, Int), certificate: Certificate) {
    @number.add_unique((key.0, certificate.number))
  }
}

pub type Certificates = store.Table<(Text, Int), Certificate, store.InMemory, CertificateIndexes>

// `cites` is by standard and lab.
pub data LineIndexes { cites: store.Index<(Text, Text)> }

pub LineIndexes is store.Indexes<(Text, Text), Private<Line>> {
  fn add_keys(edit self, key: (Text, Text), stored: Private<Line>) {
    claim every other: (Text, Text) {
      @cites.has(other)
        == ((old @cites).has(other) or other.1 == key.0 and promises.cites(some(stored), other.0))
    }

    cited = stored.read_for_index(@cites).cited()
    for done, standard in cited {
      invariant every other: (Text, Text) {
        @cites.has(other)
          == ((old @cites).has(other) or other.1 == key.0 and cited[..done].has(other.0))
      }

      @cites.add((standard, key.0))
    }
  }
}

// One lab's recheck for one new certificate. It takes lines in order of id, and has done those up
// to `last_line`. A line that's renamed meanwhile counts as having its old id.
pub data Recheck {
  standard: Text,
  certificate: Text,
  started_at: Moment,
  finished_at: Moment? = none,
  last_line: Text = "",
  recomputed: Int = 0,
  flagged: Int = 0,
  unsupported: Int = 0,
}

// How many findings a recheck has, and how many of those are flagged or unsupported.
pub data Counts { recomputed: Int = 0, flagged: Int = 0, unsupported: Int = 0 }

fn Recheck.counts(self) -> Counts {
  Counts { recomputed: @recomputed, flagged: @flagged, unsupported: @unsupported }
}

pub fn Recheck.set_counts(edit self, counts: Counts) {
  @recomputed = counts.recomputed
  @flagged = counts.flagged
  @unsupported = counts.unsupported
}

// `unfinished` is by lab.
pub data RecheckIndexes { unfinished: store.Index<Text> }

pub RecheckIndexes is store.Indexes<(Text, Text), Private<Recheck>> {
  fn add_keys(edit self, key: (Text, Text), stored: Private<Recheck>) {
    if stored.read_for_index(@unfinished).finished_at is none { @unfinished.add(key.0) }
  }
}

// The id that a line has now, if it was renamed while a recheck was under way.
pub data Rename { id: Text }

// `line` is by lab, the id that the line has now, and recheck.
pub data RenameIndexes { line: store.Index<(Text, Text, Text)> }

pub RenameIndexes is store.Indexes<(Text, Text, Text), Rename> {
  fn add_keys(edit self, key: (Text, Text, Text), rename: Rename) {
    @line.add_unique((key.0, rename.id, key.1))
  }
}

// What a recheck found for a line. It has its own copy of the line's text, which may be edited
// later. `certificate` is the number of the one that was used, which is newer than the recheck's
// own if another came before the line's turn. `changed_standards` are those whose certificate isn't
// the one behind `previous`, in byte order. It's empty in findings that are older than the field.
// An unsupported line has no outcome, and `missing_points` says why.
pub data Finding {
  quantity: Text,
  range: Text,
  unit: Text,
  accredited: Positive,
  certificate: Text,
  previous: Outcome?,
  outcome: Outcome?,
  changed_standards: List<Text> = [],
  missing_points: List<Text> = [],
}

// The kinds of finding that a lab is mailed. A line is cleared if it's within its claim, and was
// flagged or unsupported before.
pub type News = flagged | unsupported | cleared

// Each kind of news has an index, by lab and recheck.
pub data FindingIndexes {
  flagged: store.Index<(Text, Text)>,
  unsupported: store.Index<(Text, Text)>,
  cleared: store.Index<(Text, Text)>,
}

pub FindingIndexes is store.Indexes<(Text, Text, Text), Private<Finding>> {
  fn add_keys(edit self, key: (Text, Text, Text), stored: Private<Finding>) {
    claim every other: (Text, Text) {
      @flagged.has(other)
        == ((old @flagged).has(other) or other == (key.0, key.1) and promises.flags(some(stored)))
    }

    claim every other: (Text, Text) {
      @unsupported.has(other)
        == ((old @unsupported).has(other)
          or other == (key.0, key.1) and promises.is_unsupported(some(stored)))
    }

    claim every other: (Text, Text) {
      @cleared.has(other)
        == ((old @cleared).has(other) or other == (key.0, key.1) and promises.clears(some(stored)))
    }

    finding = stored.read_for_index(@flagged)
    outcome = finding.outcome else return @unsupported.add((key.0, key.1))
    if outcome.is_flagged {
      @flagged.add((key.0, key.1))
    } else if finding.previous?.is_flagged != false {
      @cleared.add((key.0, key.1))
    }
  }
}

pub type Findings =
  store.Table<(Text, Text, Text), Private<Finding>, store.InMemory, FindingIndexes>

// A recheck whose mail the relay has yet to accept for any manager. The key says all there is.
pub data Untold {}

// The role of the accreditation body's accounts.
pub const staff_role = 1

pub type State {
  pub labs: store.Table<Text, Lab> = store.Table(),

  // By lab and member.
  pub managers: store.Table<(Text, Text), Manager, store.InMemory, ManagerIndexes> = store.Table(),

  pub standards: store.Table<Text, Standard> = store.Table(),

  // By standard and edition. A standard's first certificate is edition 1.
  pub certificates: store.Table<(Text, Int), Certificate, store.InMemory, CertificateIndexes> =
    store.Table(),

  // Both are by lab and line. They're apart so that a recheck doesn't rewrite whole budgets.
  pub lines: store.Table<(Text, Text), Private<Line>, store.InMemory, LineIndexes> = store.Table(),
  pub assessments: store.Table<(Text, Text), Private<Assessment>> = store.Table(),

  // By lab and recheck, and then by line.
  pub rechecks: store.Table<(Text, Text), Private<Recheck>, store.InMemory, RecheckIndexes> =
    store.Table(),
  pub findings: store.Table<(Text, Text, Text), Private<Finding>, store.InMemory, FindingIndexes> =
    store.Table(),

  // By lab, unfinished recheck and the line's old id.
  pub renames: store.Table<(Text, Text, Text), Rename, store.InMemory, RenameIndexes> =
    store.Table(),

  // By lab and recheck. Rechecks that finished before there was this table aren't in it.
  pub untold: store.Table<(Text, Text), Untold> = store.Table(),

  // How many appointments have queued a mail, by lab, recheck and manager.
  pub rounds: store.Table<(Text, Text, Text), Int> = store.Table(),
}

pub State is store.Tables

pub fn State.is_manager(self, lab: Str, member: Str) -> Bool {
  // The rules and the routes both call this, so only this claim would notice a mistake in it.
  claim result == (@managers.row((lab, member)) is not none)

  @managers.has((lab, member))
}

// The edition of the standard's current certificate, or 0 if there's no such standard.
pub fn State.edition(self, standard: Str) -> Int { @certificates.count_under(standard) }

pub fn State.current_certificate(self, standard: Str) -> Certificate? {
  @certificates.get((standard, @edition(standard)))
}

pub fn State.current_citations(self, line: Line) -> List<Citation> {
  line.cited().map(standard => Citation { standard, edition: @edition(standard) })
}

pub fn State.count_findings(self, lab: Str, recheck: Str) -> Counts {
  claim (result.flagged > 0) == promises.has_flagged_a_line(@findings, lab, recheck)
  claim (result.unsupported > 0) == promises.has_an_unsupported_line(@findings, lab, recheck)

  Counts {
    recomputed: @findings.count_under((lab, recheck)),
    flagged: @count_news(lab, recheck, :flagged),
    unsupported: @count_news(lab, recheck, :unsupported),
  }
}

pub fn State.count_news(self, lab: Str, recheck: Str, news: News) -> Int {
  claim (result > 0) == match news {
    :flagged => promises.has_flagged_a_line(@findings, lab, recheck)
    :unsupported => promises.has_an_unsupported_line(@findings, lab, recheck)
    :cleared => promises.has_cleared_a_line(@findings, lab, recheck)
  }

  match news {
    :flagged => @findings.count_by(it => it.flagged, (lab, recheck))
    :unsupported => @findings.count_by(it => it.unsupported, (lab, recheck))
    :cleared => @findings.count_by(it => it.cleared, (lab, recheck))
  }
}

pub fn State.has_news(self, lab: Str, recheck: Str) -> Bool {
  News.all.any(news => @count_news(lab, recheck, news) > 0)
}

type FindingsByIndex = store.Iter<(
  Text,
  Text,
  Text,
), Private<Finding>, store.InMemory, store.ByIndex<(Text, Text, Text)>>

pub fn State.findings_with(self, lab: Str, recheck: Str, news: News) -> FindingsByIndex {
  match news {
    :flagged => @findings.all_with_key(it => it.flagged, (lab, recheck))
    :unsupported => @findings.all_with_key(it => it.unsupported, (lab, recheck))
    :cleared => @findings.all_with_key(it => it.cleared, (lab, recheck))
  }
}

pub const database = saved_state.Database<State>.new()

pub State is saved_state.Stored {
  keeps_members = true
  keeps_jobs = true

  // This runs after every change, whichever route or job made it. If a rule is broken, nothing is
  // saved.
  fn rules(before: State, after: State, edit tx: Tx) {
    // A new table won't compile until it's listed here.
    State {
      labs,
      managers,
      standards,
      certificates,
      lines,
      assessments,
      rechecks,
      findings,
      renames: _,
      untold: _,
      rounds: _,
    } = after

    is_staff = tx.role >= staff_role
    staff_keep_labs = labs.all_changes(before.labs, (_, _, _) => is_staff)
      and managers.all_changes(before.managers, (_, _, _) => is_staff)
    kept_staff_keep_labs =
      tx.keeps_rule("only staff register labs and choose their managers", staff_keep_labs)
    proved require kept_staff_keep_labs

    // A seat opens the lab's rows to whoever holds it.
    staff_stay_out = managers.all_changes(before.managers, ((_, id), _, now) => {
      now is none or (tx.members.get(id)?.role else 0) < staff_role
    })

    kept_staff_stay_out = tx.keeps_rule("staff aren't appointed as managers", staff_stay_out)
    proved require kept_staff_stay_out

    register_grows = standards.all_changes(
      before.standards,
      (_, was, _) => is_staff and was is none,
    ) and certificates.all_changes(before.certificates, (_, was, _) => is_staff and was is none)
    kept_register_grows =
      tx.keeps_rule("only staff add to the register, and nobody alters it", register_grows)
    proved require kept_register_grows

    newest_is_current = certificates.all_changes(
      before.certificates,
      ((standard, edition), was, _) => was is not none or edition == after.edition(standard),
    )
    kept_newest_is_current =
      tx.keeps_rule("a new certificate becomes its standard's current one", newest_is_current)
    proved require kept_newest_is_current

    managers_keep_lines =
      lines.all_changes(before.lines, ((lab, _), _, _) => after.is_manager(lab, tx.user_id))
    kept_managers_keep_lines =
      tx.keeps_rule("only a lab's managers change its lines", managers_keep_lines)
    proved require kept_managers_keep_lines

    // This has to hold for a line that's touched in either table. A rename computes nothing, so
    // its line may still await a recheck.
    is_assessed = lines.all_changes(
      before.lines,
      (key, _, _) => after.is_up_to_date(key, private_rows.read_as(key.0)),
    )
      and assessments.all_changes(
        before.assessments,
        (key, _, _) => after.is_up_to_date(key, private_rows.read_as(key.0)),
      )
    tx.guard_rule(
      "a line is saved with a result from the current certificates",
      is_assessed or is_one_rename(before, after),
    )

    others_keep_results = assessments.all_changes(before.assessments, (key, was, now) => {
      reader = private_rows.read_as(key.0)
      was == now
        or lines.get(key) != before.lines.get(key)
        or citations_in(was, reader) != citations_in(now, reader)
    })

    tx.guard_rule(
      "a result changes only with its line or a certificate that it cites",
      others_keep_results,
    )

    history_is_kept = findings.all_old_rows(before.findings, _ => false)
      and rechecks.all_changes(before.rechecks, (_, _, now) => now is not none)
    kept_history_is_kept = tx.keeps_rule("rechecks and their findings are kept", history_is_kept)
    proved require kept_history_is_kept

    // Counting is slow, so a batch's findings leave it to their recheck, whose counts have changed.
    counts_add_up = rechecks.all_changes(before.rechecks, ((lab, id), was, now) => {
      counts_in(now) == counts_in(was) or counts_in(now) == after.count_findings(lab, id)
    })
      and findings.all_changes(before.findings, ((lab, id, _), _, _) => {
        counts = counts_in(rechecks.get((lab, id)))
        counts != counts_in(before.rechecks.get((lab, id)))
          or counts == after.count_findings(lab, id)
      })

    kept_counts_add_up =
      tx.keeps_rule("a recheck's counts are those of its findings", counts_add_up)
    proved require kept_counts_add_up

    // The prover can't follow a batch's walk of the index, so this isn't proved.
    none_left_behind = rechecks.all_changes(before.rechecks, ((lab, _), _, now) => {
      reader = private_rows.read_as(lab)
      recheck = now?.read(reader) else return false
      recheck.finished_at is none or after.has_caught_up(recheck, reader)
    })

    tx.guard_rule("a finished recheck leaves no line on an older certificate", none_left_behind)

    within_limit =
      lines.all_changes(before.lines, ((lab, _), _, _) => lines.count_under(lab) <= 10_000)
    tx.guard_rule(
      "a lab has at most 10,000 lines",
      within_limit,
      message: "A lab may have up to 10,000 lines.",
    )

    // These would take too long to test at every change, so they're only proved.
    if not tx.skips_proof {
      proved require promises.saves_current_results(before, after)
        or promises.only_renames_a_line(before, after)
      proved require promises.saves_no_repeats(before, after)
        or promises.only_renames_a_line(before, after)
      proved require promises.records_what_it_saves(before, after)
      proved require promises.rechecks_every_citing_lab(before, after)
      proved require promises.only_corrections_go_back(before, after)
      proved require promises.tells_new_managers(before, after)
      proved require if promises.flags_follow_claims(before) { promises.flags_follow_claims(after) }
      proved require if promises.labs_are_registered(before) { promises.labs_are_registered(after) }
    }
  }
}

// Whether a line and its assessment are both gone, or are both the reader's and cite the current
// certificates.
fn State.is_up_to_date(self, key: (Text, Text), reader: Reader) -> Bool {
  match (@lines.get(key), @assessments.get(key)) {
    (none, none) => true
    (some(stored_line), some(stored_assessment)) => {
      stored_line.read(reader) is some(line)
        and stored_assessment.read(reader) is some(assessment)
        and assessment.citations == @current_citations(line)
    }
    else => false
  }
}

// Whether the only change to the lines and their assessments is that one pair has moved, as it was,
// to an id that was free in its lab.
fn is_one_rename(before: State, after: State) -> Bool {
  var gone = List<(Text, Text)>(), added = List<(Text, Text)>()
  _ = after.lines.all_changes(before.lines, (key, was, now) => {
    if was is not none { gone.push(key) }
    if now is not none { added.push(key) }
    true
  })

  [from] = gone else return false
  [to] = added else return false
  from.0 == to.0
    and after.lines.get(to) == before.lines.get(from)
    and after.assessments.get(to) == before.assessments.get(from)
    and not after.assessments.has(from)
    and after.assessments.all_changes(before.assessments, (key, _, _) => key == from or key == to)
}

// Whether each of the reader's lines that cites the standard has a result from the recheck's
// certificate, or from a later one.
fn State.has_caught_up(self, recheck: Recheck, reader: Reader) -> Bool {
  standard = recheck.standard
  ((_, edition), _) =
    @certificates.find(it => it.number, (standard, recheck.certificate)) else return false
  @lines.all_with_key(it => it.cites, (standard, reader.owner)).keys().all(key => {
    citations = citations_in(@assessments.get(key), reader) else return false
    citations.any(used => used.standard == standard and used.edition >= edition)
  })
}

fn citations_in(stored: Private<Assessment>?, reader: Reader) -> List<Citation>? {
  (try (try stored).read(reader)).citations
}

fn counts_in(stored: Private<Recheck>?) -> Counts {
  row = stored else return Counts {}
  recheck = row.read(private_rows.read_as(row.owner)) else panic("it's read as its owner")
  recheck.counts()
}
