// Recomputing the budgets that cite a new certificate.
//
// Each lab that cites the standard gets a recheck, which goes through its lines a batch at a time.
// The next batch is a saved job, so a restart loses nothing. A lab has one batch under way at once,
// and labs take turns, so a small lab waits for a batch of a large one's and not for all of it.
import json { Json }
import tasks
import server/http
import server/jobs
import server/private_rows { Private }
import server/saved_state { Tx }
import server/work_queue
import ./access { Viewer }
import ./inputs { Inputs }
import ./notices
import ./promises
import ./scope { Assessment, Line }
import ./state { database, Finding, LineKey, PlaceKey, Recheck, RecheckKey, State }
import ./walk

pub const max_labs_at_once = 16

data NextBatch { lab: Text, recheck: Text }
NextBatch is Json { is_saved = true }

data Batches {}

Batches is jobs.Queue {
  name = "recheck batches"
  Value = NextBatch
}

// A worker's answer.
pub type Computed { inputs: Inputs, assessment: Assessment }
  claim @inputs.lead_to(@assessment)

// The arithmetic is handed to workers, so that it's spread over the cores and holds up no change.
pub locked port Workers = work_queue.Queue<List<Inputs>, List<Computed>>

// It has room to spare for a batch from each lab that's under way.
pub fn new_work_queue() -> work_queue.Queue<List<Inputs>, List<Computed>> {
  work_queue.new(4 * max_labs_at_once)
}

pub fn run_worker() { work_queue.worker(Workers, compute) }

pub fn add_jobs(edit router: http.Router<Text>) {
  options = jobs.Options {
    give_up: :not_ever,
    max_concurrent: max_labs_at_once,
    max_concurrent_per_owner: 1,
  }

  router.background(() => Batches {}.run(database, :exact, compute_next_batch, save_batch, options))
}

// Call this in the change that adds the certificate. It returns how many labs cite the standard.
pub fn start(edit state: State, edit tx: Tx, standard: Str) -> Int {
  require state.current_certificate(standard) is not none
  claim if (old state).current_certificate(standard) is some(newest) {
    promises.starts_rechecks(old state, state, standard, newest.number)
  }

  claim promises.only_starts_rechecks(old state, state)
  claim identical(state, State { ..old state, rechecks: state.rechecks })
  claim every key: RecheckKey {
    if (old state).rechecks.row(key) is none and state.rechecks.row(key) is not none {
      any queue_batch(_, job) returned _ { (job.lab, job.recheck) == key }
    }
  }

  certificate = state.current_certificate(standard) else panic("it was just added")
  citing =
    state.labs.all().keys().filter(lab => state.lines.count_by(it => it.cites, (standard, lab)) > 0)
  prove every key: LineKey {
    (lab, _) = key
    if state.labs.row(lab) is not none and promises.cites(state.lines.row(key), standard) {
      citing.has(lab)
    }
  }

  // The labs share one id. Ids count up, so one of its own would tell a lab who came before it.
  id = tx.new_id()
  for done, lab in citing {
    invariant promises.only_starts_rechecks(old state, state)
    invariant every earlier in citing[..done] {
      promises.starts_a_recheck(old state, state, earlier, standard, certificate.number)
    }

    recheck = Recheck { standard, certificate: certificate.number, started_at: tx.now }
    state.rechecks.insert((lab, id), Private(lab, recheck))
    queue_batch(edit tx, NextBatch { lab, recheck: id })
  }

  citing.size
}

// The lab owns the job, and owners take turns.
fn queue_batch(edit tx: Tx, job: NextBatch) { Batches {}.add(edit tx, job.lab, job) }

fn recheck_of(state: State, viewer: Viewer, job: NextBatch) -> Recheck {
  viewer.recheck(state, job.recheck) else panic("rechecks are never removed")
}

// The line at a place, with its id and its result, if there's one and it cites the standard.
fn citing_line(
  state: State,
  viewer: Viewer,
  job: NextBatch,
  standard: Str,
  place: Str,
) -> (Text, Line, Assessment)? {
  claim if result is some((id, line, assessment)) {
    promises.is_only_place(state, (job.lab, job.recheck, place), id)
      and promises.opened(state.lines.row((viewer.lab(), id))) == some(line)
      and promises.opened(state.assessments.row((viewer.lab(), id))) == some(assessment)
      and line.cites(standard)
  }

  id = try walk.id_at(state, job.lab, job.recheck, place)
  (line, assessment) = viewer.line(state, id) else panic("it's in the index, or was renamed")
  is_citing = line.contributions.any(row => row.source is :cited(cited, _) and cited == standard)
  if is_citing { (id, line, assessment) } else { none }
}

fn compute_next_batch(job: jobs.Job<NextBatch>) -> List<Computed> {
  work_queue.call(Workers, inputs_of_next_batch(database.state(), job.value))
}

fn inputs_of_next_batch(state: State, job: NextBatch) -> List<Inputs> {
  viewer = access.viewer_for_recheck(job.lab)
  recheck = recheck_of(state, viewer, job)
  walk.next_places(state, job.lab, job.recheck, recheck).filter_map(place => {
    (_, line, _) = try citing_line(state, viewer, job, recheck.standard, place)
    inputs.of_line(state, line)
  })
}

fn compute(batch: List<Inputs>) -> List<Computed> {
  batch.map(given => {
    _ = tasks.yield_now()  // Requests share this core.
    Computed { inputs: given, assessment: given.assess() }
  })
}

// Lines and certificates may have changed while the worker ran. So this uses an answer only for
// exactly the inputs that it came from. It computes any other line itself, so that a stream of
// edits can't keep a recheck from ending.
fn reassess(state: State, line: Line, computed: [Computed]) -> Assessment {
  claim inputs.is_current(result, state.certificates, line)

  current = inputs.of_line(state, line)
  computed.first_where(answer => answer.inputs == current)?.assessment else current.assess()
}

// This finds the batch again, since its lines may have changed.
fn save_batch(edit state: State, edit tx: Tx, job: NextBatch, computed: List<Computed>) {
  claim promises.saves_current_results(old state, state)
  claim promises.records_what_it_saves(old state, state)
  claim if promises.flags_follow_claims(old state) { promises.flags_follow_claims(state) }

  // A recheck goes on until it's finished. Then there's mail exactly if it flagged or cleared a
  // line, or found one unsupported.
  claim job.is_finished_in(state) or queue_batch(job: job) called
  claim if not job.is_finished_in(old state) {
    (notices.queue(lab: job.lab, recheck: job.recheck) called)
      == (job.is_finished_in(state)
        and (promises.has_flagged_a_line(state.findings, job.lab, job.recheck)
          or promises.has_an_unsupported_line(state.findings, job.lab, job.recheck)
          or promises.has_cleared_a_line(state.findings, job.lab, job.recheck)))
  }

  // Only lines that cite the standard are recomputed.
  claim every key: LineKey {
    (lab, _) = key
    identical(state.assessments.row(key), (old state).assessments.row(key))
      or lab == job.lab and job.is_for(state.lines.row(key), state)
  }

  viewer = access.viewer_for_recheck(job.lab)
  var recheck = recheck_of(state, viewer, job)
  places = walk.next_places(state, job.lab, job.recheck, recheck)
  recompute(edit state, job, recheck.standard, places, computed)
  if places.last() is some(last) { recheck.last_place = last }

  recheck.set_counts(state.count_findings(job.lab, job.recheck))
  if walk.next_places(state, job.lab, job.recheck, recheck).is_empty() {
    recheck.finished_at = tx.now
    walk.end(edit state, job.lab, job.recheck)
    if state.has_news(job.lab, job.recheck) {
      notices.queue(edit state, edit tx, job.lab, job.recheck)
    }
  } else {
    queue_batch(edit tx, job)
  }

  state.rechecks.put((job.lab, job.recheck), Private(job.lab, recheck))
}

// Saves a new result and a finding for each citing line at these places.
fn recompute(
  edit state: State,
  job: NextBatch,
  standard: Str,
  places: [Text],
  computed: [Computed],
) {
  claim promises.saves_current_results(old state, state)
  claim promises.records_what_it_saves(old state, state)
  claim if promises.flags_follow_claims(old state) { promises.flags_follow_claims(state) }
  claim every key: LineKey {
    (lab, _) = key
    identical(state.assessments.row(key), (old state).assessments.row(key))
      or lab == job.lab and promises.cites(state.lines.row(key), standard)
  }

  claim every key: PlaceKey {
    (lab, recheck, _) = key
    identical(state.findings.row(key), (old state).findings.row(key))
      or (lab, recheck) == (job.lab, job.recheck) and (old state).findings.row(key) is none
  }

  viewer = access.viewer_for_recheck(job.lab)
  certificate = state.current_certificate(standard) else panic("standards are never removed")
  for place in places {
    invariant promises.saves_current_results(old state, state)
    invariant promises.records_what_it_saves(old state, state)
    invariant if promises.flags_follow_claims(old state) { promises.flags_follow_claims(state) }
    invariant every key: LineKey {
      (lab, id) = key
      identical(state.assessments.row(key), (old state).assessments.row(key))
        or lab == job.lab and promises.cites(state.lines.row(key), standard) and every other: Text {
          if promises.is_only_place(old state, (job.lab, job.recheck, other), id) {
            state.findings.row((job.lab, job.recheck, other)) is not none
          }
        }
    }

    invariant every key: PlaceKey {
      (lab, recheck, _) = key
      identical(state.findings.row(key), (old state).findings.row(key))
        or (lab, recheck) == (job.lab, job.recheck)
          and (old state).findings.row(key) is none
          and promises.is_only_place(old state, key, promises.id_of_line(old state, key))
    }

    (id, line, previous) = citing_line(state, viewer, job, standard, place) else continue
    assessment = reassess(state, line, computed)
    finding = Finding {
      quantity: line.quantity,
      range: line.range,
      unit: line.unit,
      accredited: line.accredited,
      certificate: certificate.number,
      previous: previous.outcome,
      outcome: assessment.outcome,
      changed_standards: assessment.standards_changed_since(previous),
      missing_points: assessment.missing_points,
    }

    state.findings.insert((job.lab, job.recheck, place), Private(job.lab, finding))

    // A line has only one place, and that had no finding, so this batch hasn't met the line yet.
    prove identical(
      state.assessments.row((job.lab, id)),
      (old state).assessments.row((job.lab, id)),
    )
    prove every key: PlaceKey {
      (_, _, other) = key
      if (old state).findings.row(key) is none
          and state.findings.row(key) is not none
          and other != place {
        promises.id_of_line(old state, key) != id
      }
    }

    state.assessments.put((job.lab, id), Private(job.lab, assessment))
  }
}

// What the claims mean.

spec fn NextBatch.is_finished_in(self, state: State) -> Bool {
  promises.opened(state.rechecks.row((@lab, @recheck))) is some(recheck)
    and recheck.finished_at is not none
}

spec fn NextBatch.is_for(self, line: Private<Line>?, state: State) -> Bool {
  promises.opened(state.rechecks.row((@lab, @recheck))) is some(recheck)
    and promises.cites(line, recheck.standard)
}
