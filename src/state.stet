// The stored data. Rows are kept in memory, and each change is synced to a log on disk before its
// response is sent.
part state_rules

import time
import server/private_rows { Private, Reader }
import server/saved_state { Tx }
import server/store
import ./budget { Outcome, StatedFreedom }
import ./certified { Value, Values }
import ./names { Label }
import ./number { Positive }
import ./promises
import ./scope { Assessment, Citation, Line }

// The tables' keys. A place is where a line is in a recheck's walk, which walk.stet explains.
pub type SeatKey = (Text, Text)         // lab and member
pub type CertificateKey = (Text, Int)   // standard and edition
pub type LineKey = (Text, Text)         // lab and line
pub type RecheckKey = (Text, Text)      // lab and recheck
pub type PlaceKey = (Text, Text, Text)  // lab, recheck and place
pub type RoundKey = (Text, Text, Text)  // lab, recheck and manager

pub data Lab { name: Label }

// A member's seat as a lab's quality manager. The key says all that there is to say.
pub data Manager {}
pub data ManagerIndexes { member: store.Index<Text> }

pub ManagerIndexes is store.Indexes<SeatKey, Manager> {
  fn add_keys(edit self, key: SeatKey, _manager: Manager) {
    (_, member) = key
    @member.add(member)
  }
}

// The unit never changes, so that a budget's sensitivity suits each of the standard's certificates.
pub data Standard { name: Label, unit: Label }

// A correction has the number of the certificate that it `replaces`, which is the one before it.
pub data Certificate {
  number: Label,
  calibrated_on: time.Date,
  values: Values,
  replaces: Text? = none,
}

pub Certificate is store.Row {
  version = 2

  fn upgrade(take old: CertificateV1) -> Certificate {
    Certificate {
      number: old.number,
      calibrated_on: old.calibrated_on,
      values: :single(Value { uncertainty: :standard(old.uncertainty), freedom: old.freedom }),
      replaces: old.replaces,
    }
  }
}

data CertificateV1 {
  number: Label,
  calibrated_on: time.Date,
  uncertainty: Positive,
  freedom: StatedFreedom,
  replaces: Text? = none,
}

pub CertificateV1 is store.Row

// `number` is by standard and number.
pub data CertificateIndexes { number: store.Index<(Text, Text)> }

pub CertificateIndexes is store.Indexes<CertificateKey, Certificate> {
  fn add_keys(edit self, key: CertificateKey, certificate: Certificate) {
    (standard, _) = key
    @number.add_unique((standard, certificate.number))
  }
}

pub type Certificates = store.Table<CertificateKey, Certificate, store.InMemory, CertificateIndexes>

// `cites` is by standard and lab.
pub data LineIndexes { cites: store.Index<(Text, Text)> }

pub LineIndexes is store.Indexes<LineKey, Private<Line>> {
  fn add_keys(edit self, key: LineKey, stored: Private<Line>) {
    claim every other: (Text, Text) {
      ((lab, _), (standard, other_lab)) = (key, other)
      @cites.has(other)
        == ((old @cites).has(other) or other_lab == lab and promises.cites(some(stored), standard))
    }

    (lab, _) = key
    cited = stored.read_for_index(@cites).cited()
    for done, standard in cited {
      invariant every other: (Text, Text) {
        (other_standard, other_lab) = other
        @cites.has(other)
          == ((old @cites).has(other) or other_lab == lab and cited[..done].has(other_standard))
      }

      @cites.add((standard, lab))
    }
  }
}

// One lab's recheck for one new certificate. It has done the lines up to `last_place` in its walk,
// which walk.stet explains.
pub data Recheck {
  standard: Text,
  certificate: Text,
  started_at: Moment,
  finished_at: Moment? = none,
  last_place: Text = "",
  recomputed: Int = 0,
  flagged: Int = 0,
  unsupported: Int = 0,
}

pub Recheck is store.Row { last_place as "last_line" }

// How many findings a recheck has, and how many of those are flagged or unsupported.
pub data Counts { recomputed: Int = 0, flagged: Int = 0, unsupported: Int = 0 }

fn Recheck.counts(self) -> Counts {
  Counts { recomputed: @recomputed, flagged: @flagged, unsupported: @unsupported }
}

pub fn Recheck.set_counts(edit self, counts: Counts) {
  @recomputed = counts.recomputed
  @flagged = counts.flagged
  @unsupported = counts.unsupported
}

// `unfinished` is by lab.
pub data RecheckIndexes { unfinished: store.Index<Text> }

pub RecheckIndexes is store.Indexes<RecheckKey, Private<Recheck>> {
  fn add_keys(edit self, key: RecheckKey, stored: Private<Recheck>) {
    (lab, _) = key
    if stored.read_for_index(@unfinished).finished_at is none { @unfinished.add(lab) }
  }
}

// The id that a line has now, if it was renamed while a recheck was under way.
pub data Rename { id: Text }

// `line` is by lab, the id that the line has now, and recheck.
pub data RenameIndexes { line: store.Index<(Text, Text, Text)> }

pub RenameIndexes is store.Indexes<PlaceKey, Rename> {
  fn add_keys(edit self, key: PlaceKey, rename: Rename) {
    (lab, recheck, _) = key
    @line.add_unique((lab, rename.id, recheck))
  }
}

// What a recheck found for a line. It has its own copy of the line's text, which may be edited
// later. `certificate` is the number of the one that was used, which is newer than the recheck's
// own if another came before the line's turn. `changed_standards` are those whose certificate isn't
// the one behind `previous`, in byte order. It's empty in findings that are older than the field.
// An unsupported line has no outcome, and `missing_points` says why.
pub data Finding {
  quantity: Text,
  range: Text,
  unit: Text,
  accredited: Positive,
  certificate: Text,
  previous: Outcome?,
  outcome: Outcome?,
  changed_standards: List<Text> = [],
  missing_points: List<Text> = [],
}

// The kinds of finding that a lab is mailed. A line is cleared if it's within its claim, and was
// flagged or unsupported before.
pub type News = flagged | unsupported | cleared

// Each kind of news has an index.
pub data FindingIndexes {
  flagged: store.Index<RecheckKey>,
  unsupported: store.Index<RecheckKey>,
  cleared: store.Index<RecheckKey>,
}

pub FindingIndexes is store.Indexes<PlaceKey, Private<Finding>> {
  fn add_keys(edit self, key: PlaceKey, stored: Private<Finding>) {
    claim every other: RecheckKey {
      @flagged.has(other)
        == ((old @flagged).has(other) or other == recheck_key(key) and promises.flags(some(stored)))
    }

    claim every other: RecheckKey {
      @unsupported.has(other)
        == ((old @unsupported).has(other)
          or other == recheck_key(key) and promises.is_unsupported(some(stored)))
    }

    claim every other: RecheckKey {
      @cleared.has(other)
        == ((old @cleared).has(other)
          or other == recheck_key(key) and promises.clears(some(stored)))
    }

    finding = stored.read_for_index(@flagged)
    outcome = finding.outcome else return @unsupported.add(recheck_key(key))
    if outcome.is_flagged {
      @flagged.add(recheck_key(key))
    } else if finding.previous?.is_flagged != false {
      @cleared.add(recheck_key(key))
    }
  }
}

fn recheck_key(place: PlaceKey) -> RecheckKey {
  (lab, recheck, _) = place
  (lab, recheck)
}

pub type Findings = store.Table<PlaceKey, Private<Finding>, store.InMemory, FindingIndexes>

// A recheck whose mail the relay has yet to accept for any manager. The key says all there is.
pub data Untold {}

// The role of the accreditation body's accounts.
pub const staff_role = 1

pub type State {
  pub labs: store.Table<Text, Lab> = store.Table(),
  pub managers: store.Table<SeatKey, Manager, store.InMemory, ManagerIndexes> = store.Table(),
  pub standards: store.Table<Text, Standard> = store.Table(),

  // A standard's first certificate is edition 1.
  pub certificates: Certificates = store.Table(),

  // These two are apart so that a recheck doesn't rewrite whole budgets.
  pub lines: store.Table<LineKey, Private<Line>, store.InMemory, LineIndexes> = store.Table(),
  pub assessments: store.Table<LineKey, Private<Assessment>> = store.Table(),

  pub rechecks: store.Table<RecheckKey, Private<Recheck>, store.InMemory, RecheckIndexes> =
    store.Table(),
  pub findings: Findings = store.Table(),

  // Only unfinished rechecks have rows here.
  pub renames: store.Table<PlaceKey, Rename, store.InMemory, RenameIndexes> = store.Table(),

  // Rechecks that finished before there was this table aren't in it.
  pub untold: store.Table<RecheckKey, Untold> = store.Table(),

  // How many appointments have queued a recheck's mail for a manager.
  pub rounds: store.Table<RoundKey, Int> = store.Table(),
}

pub State is store.Tables

pub fn State.is_manager(self, lab: Str, member: Str) -> Bool {
  // The rules and the routes both call this, so only this claim would notice a mistake in it.
  claim result == (@managers.row((lab, member)) is not none)

  @managers.has((lab, member))
}

// The edition of the standard's current certificate, or 0 if there's no such standard.
pub fn State.edition(self, standard: Str) -> Int { @certificates.count_under(standard) }

pub fn State.current_certificate(self, standard: Str) -> Certificate? {
  @certificates.get((standard, @edition(standard)))
}

pub fn State.current_citations(self, line: Line) -> List<Citation> {
  line.cited().map(standard => Citation { standard, edition: @edition(standard) })
}

pub fn State.count_findings(self, lab: Str, recheck: Str) -> Counts {
  claim (result.flagged > 0) == promises.has_flagged_a_line(@findings, lab, recheck)
  claim (result.unsupported > 0) == promises.has_an_unsupported_line(@findings, lab, recheck)

  Counts {
    recomputed: @findings.count_under((lab, recheck)),
    flagged: @count_news(lab, recheck, :flagged),
    unsupported: @count_news(lab, recheck, :unsupported),
  }
}

pub fn State.count_news(self, lab: Str, recheck: Str, news: News) -> Int {
  claim (result > 0) == match news {
    :flagged => promises.has_flagged_a_line(@findings, lab, recheck)
    :unsupported => promises.has_an_unsupported_line(@findings, lab, recheck)
    :cleared => promises.has_cleared_a_line(@findings, lab, recheck)
  }

  match news {
    :flagged => @findings.count_by(it => it.flagged, (lab, recheck))
    :unsupported => @findings.count_by(it => it.unsupported, (lab, recheck))
    :cleared => @findings.count_by(it => it.cleared, (lab, recheck))
  }
}

pub fn State.has_news(self, lab: Str, recheck: Str) -> Bool {
  News.all.any(news => @count_news(lab, recheck, news) > 0)
}

type FindingsByIndex =
  store.Iter<PlaceKey, Private<Finding>, store.InMemory, store.ByIndex<PlaceKey>>

pub fn State.findings_with(self, lab: Str, recheck: Str, news: News) -> FindingsByIndex {
  match news {
    :flagged => @findings.all_with_key(it => it.flagged, (lab, recheck))
    :unsupported => @findings.all_with_key(it => it.unsupported, (lab, recheck))
    :cleared => @findings.all_with_key(it => it.cleared, (lab, recheck))
  }
}

pub const database = saved_state.Database<State>.new()
