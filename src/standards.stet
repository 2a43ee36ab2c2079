// The routes for the register of reference standards and their certificates.
import error
import format { Flat }
import json { Json }
import time
import server/http { Created, MaybeStaff, Request, Response, Staff }
import server/saved_state { Tx }
import server/verbs { Verbs }
import ./access
import ./certified { Point, Points, Values }
import ./forms { Form }
import ./names { Code, Label }
import ./paging { Page, Wanted }
import ./promises
import ./recheck_jobs
import ./state { database, Certificate, CertificateKey, Standard, State }

pub fn add_routes(edit router: http.Router<Text>) {
  // The longest points take about 80 KB.
  router.with(http.Options { max_body: 128 << 10 }, group => {
    group.write("POST /standards", register)
    group.write("POST /standards/:standard/certificates", upload)
  })

  router.read("GET /standards", list)
  router.read("GET /standards/:standard/certificates", list_certificates)
}

data PointBody is Json { point: Code, form: Flat<Form> }

type PointBodies = List<PointBody> where 1 <= it.size <= certified.max_points

// It has either `form` or `points`.
data CertificateBody is Json {
  number: Label,
  calibrated_on: time.Date,
  form: Flat<Form>,
  points: PointBodies? = none,
  replaces: Text? = none,
}

fn body_of(certificate: Certificate) -> CertificateBody {
  (form, points): (Form, PointBodies?) = match certificate.values {
    :single(value) => (forms.of(value.uncertainty, value.freedom), none)
    :points(listed) => (Form {}, listed.map(point_body_of))
  }

  CertificateBody {
    number: certificate.number,
    calibrated_on: certificate.calibrated_on,
    form: Flat(form),
    points,
    replaces: certificate.replaces,
  }
}

fn point_body_of(point: Point) -> PointBody {
  PointBody { point: point.id, form: Flat(forms.of(point.value.uncertainty, point.value.freedom)) }
}

// `path` goes before a field's name in a refusal.
fn certificate_of(sent: CertificateBody, path: Str) -> Certificate {
  Certificate {
    number: sent.number,
    calibrated_on: sent.calibrated_on,
    values: values_of(sent, path),
    replaces: sent.replaces,
  }
}

fn values_of(sent: CertificateBody, path: Str) -> Values {
  points = sent.points else return :single(sent.form.value.read_certified(path))
  if sent.form.value != Form {} {
    refusal =
      error.bad_request("can't go with the certificate's own uncertainty or degrees of freedom")
    fail error.with_field(refusal, "{path}points")
  }

  :points(Frozen.of(points_of(points, path)))
}

fn points_of(sent: PointBodies, path: Str) -> Points {
  claim if succeeds {
    every at, later in result {
      every earlier in result[..at] { earlier.id != later.id }
    }
  }

  var points = List<Point>()
  for at, entry in sent {
    if points.any(earlier => earlier.id == entry.point) {
      refusal = error.bad_request("is in an earlier entry too")
      fail error.with_field(refusal, "{path}points[{at}].point")
    }

    value = entry.form.value.read_certified("{path}points[{at}].")
    points.push(Point { id: entry.point, value })
  }

  points
}

// `certificate` is the current one.
data StandardBody is Json { id: Code, name: Label, unit: Label, certificate: CertificateBody }

fn register(caller: Staff<Text>, request: Request, new: StandardBody) -> Response {
  first = certificate_of(new.certificate, "certificate.")
  if first.replaces is not none {
    refusal = error.bad_request("a new standard has no certificate to replace")
    fail error.with_field(refusal, "certificate.replaces")
  }

  database.write(request, caller, (state, tx) => {
    if state.standards.has(new.id) { fail error.conflict("that id is in use", code: "taken") }
    state.standards.insert(new.id, Standard { name: new.name, unit: new.unit })
    add_certificate(edit state, tx, new.id, first)
    Created(new).respond()
  })
}

fn list(caller: MaybeStaff<Text>, request: Request, wanted: Wanted) -> Page<StandardBody> {
  database.read(request, state => {
    access.permit_register(state, caller)
    paging.reply(state.standards.all().page(wanted.from, wanted.limit, (id, standard) => {
      current = state.current_certificate(id) else panic("a standard starts with a certificate")
      StandardBody { id, name: standard.name, unit: standard.unit, certificate: body_of(current) }
    }))
  })
}

data Uploaded is Json { certificate: CertificateBody, labs_to_recheck: Int }

fn upload(caller: Staff<Text>, request: Request, standard: Str, body: CertificateBody) -> Response {
  new = certificate_of(body, "")
  database.write(request, caller, (state, tx) => {
    current = error.found(state.current_certificate(standard))
    if new.replaces is some(mistaken) and mistaken != current.number {
      fail error.conflict("only the current certificate can be replaced", code: "not_current")
    }

    add_certificate(edit state, tx, standard, new)
    labs_to_recheck = recheck_jobs.start(edit state, edit tx, standard)
    Created(Uploaded { certificate: body, labs_to_recheck }).respond()
  })
}

fn add_certificate(edit state: State, tx: Tx, standard: Str, new: Certificate) {
  if new.replaces is none and is_superseded(state, standard, new.calibrated_on) {
    fail error.conflict("an unreplaced certificate is from a later calibration", code: "superseded")
  }

  // A mistyped year would otherwise shut out every later certificate. The furthest time zone is 14
  // hours ahead.
  error.check(new.calibrated_on <= time.date(tx.now + 14h), "the calibration is in the future")

  key = (standard, state.edition(standard) + 1)
  if state.certificates.has_conflict(key, new) {
    fail error.conflict("the standard already has a certificate of that number", code: "taken")
  }

  state.certificates.insert(key, new)
}

// A correction may have any date, so the current certificate needn't be the latest that stands.
fn is_superseded(state: State, standard: Str, date: time.Date) -> Bool {
  claim result == promises.has_later_standing(state.certificates, standard, date)

  history = state.certificates.all().under(standard).values()
  replaced = Set.of(history.filter_map(certificate => certificate.replaces))
  prove every key: CertificateKey {
    if promises.is_edition_of(key, standard) and state.certificates.row(key) is some(stored) {
      history.has(stored)
    }
  }

  prove every listed in history {
    any key: CertificateKey {
      promises.is_edition_of(key, standard) and state.certificates.row(key) == some(listed)
    }
  }

  prove every number: Text {
    replaced.has(number) == any listed in history { listed.replaces == some(number) }
  }

  history.any(other => other.calibrated_on > date and not replaced.has(other.number))
}

// The newest is first.
fn list_certificates(
  caller: MaybeStaff<Text>,
  request: Request,
  standard: Str,
  wanted: Wanted,
) -> Page<CertificateBody> {
  database.read(request, state => {
    access.permit_register(state, caller)
    if not state.standards.has(standard) { fail error.not_found() }
    history = state.certificates.all().under(standard).reversed()
    paging.reply(history.page(wanted.from, wanted.limit, (_, certificate) => body_of(certificate)))
  })
}
