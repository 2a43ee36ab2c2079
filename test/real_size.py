#!/usr/bin/env python3
"""Runs the built server at full size. `main`, at the end, lists the stories in their order.
The argument is how many lines of each large lab have the largest budget."""
import csv, http.client, io, json, os, random, re, subprocess, sys, time
from collections import namedtuple
from concurrent.futures import ThreadPoolExecutor
from fractions import Fraction

LINES = 10_000
LARGEST_LINES = int(sys.argv[1]) if len(sys.argv) > 1 else 100
POINT_LINES = max(2_000, LARGEST_LINES)
UNTOLD = 1_000
CAL = "cal".ljust(64, "_")
POINTS = [f"{i:064}" for i in range(200)]
AMOUNTS = ["standard_uncertainty", "expanded_uncertainty", "half_width"]
SQUARED_DIVISORS = {"rectangular": 3, "triangular": 6, "u_shaped": 2}
PASSWORD = "a long password"
rng = random.Random(1)
began = time.monotonic()
server = None  # the process that's running now
staff = None  # the body's token


# The server and its log.

def start():
    global server
    settings = dict(ADMIN_EMAIL="staff@example.com", ADMIN_PASSWORD=PASSWORD, SMTP="log",
                    MAIL_FROM="rechecks@example.com")
    server = subprocess.Popen([os.environ["PROGRAM"]], env=os.environ | settings,
                              stdout=subprocess.PIPE, stderr=open("server.log", "a"))
    assert server.stdout.readline(), log()


def log():
    with open("server.log") as file:
        return file.read()


def mail_since(seen):
    """Another core may log a request between two lines of a mail, so this leaves those out."""
    return "".join(line for line in log()[seen:].splitlines(True) if " mail: " in line)


def wait_for(find):
    deadline = time.monotonic() + 300
    while not (found := find()):
        assert server.poll() is None and time.monotonic() < deadline, log()[-2000:]
        time.sleep(0.02)
    return found


def report(step):
    print(f"{time.monotonic() - began:5.1f} s  {step}", flush=True)


# Requests.

def call(token, method, path, body=None, status=(200, 201, 204)):
    connection = http.client.HTTPConnection("127.0.0.1", int(os.environ["PORT"]), timeout=60)
    headers = {"content-type": "application/json"} if body else {}
    if token:
        headers["authorization"] = f"Bearer {token}"
    connection.request(method, path, body and json.dumps(body), headers)
    reply = connection.getresponse()
    text = reply.read().decode("utf-8-sig")
    connection.close()
    assert reply.status in status, (method, path, reply.status, text)
    return json.loads(text) if text.startswith("{") else text


def log_in(name):
    return call("", "POST", "/login", {"name": f"{name}@example.com", "password": PASSWORD})["token"]


def in_parallel(request, items):
    with ThreadPoolExecutor(8) as pool:
        return list(pool.map(request, items))


def register(standard, first):
    call(staff, "POST", "/standards",
         {"id": standard, "name": "Reference", "unit": "V", "certificate": first})


def upload(standard, sent):
    call(staff, "POST", f"/standards/{standard}/certificates", sent)


# A finished recheck: its reply, the rows of its download, and all that was mailed since its upload.
Recheck = namedtuple("Recheck", "counts rows mail")


class Lab:
    """A new lab, whose manager has its name and has logged in."""

    def __init__(self, name):
        self.path = "/labs/" + call(staff, "POST", "/labs", {"name": name})["id"]
        seen = len(log())
        call(staff, "POST", f"{self.path}/managers", {"email": f"{name}@example.com"})
        code = wait_for(lambda: re.search(r"Code: ([\w.-]+)", log()[seen:]))[1]
        call("", "POST", "/password", {"code": code, "password": PASSWORD})
        self.token = log_in(name)

    def call(self, method, path, body=None, **options):
        return call(self.token, method, self.path + path, body, **options)

    def save(self, lines):
        def save_one(id):
            self.call("PUT", f"/lines/{id}", lines[id])

        in_parallel(save_one, lines)

    def all_lines(self):
        page = {"next": ""}
        while page.get("next") is not None:
            page = self.call("GET", f"/lines?limit=200&from={page['next']}")
            yield from page["items"]

    def newest_recheck(self):
        return self.call("GET", "/rechecks")["items"][0]

    def recheck(self, standard, sent, meanwhile=lambda: None):
        """Uploads a certificate, calls `meanwhile`, and waits for the recheck and its mail."""
        seen = len(log())
        upload(standard, sent)
        meanwhile()
        wait_for(lambda: self.newest_recheck()["finished_at"])
        counts = self.newest_recheck()
        link = f"/rechecks/{counts['id']}/lines.csv"
        wait_for(lambda: self.path + link in log()[seen:])
        rows = list(csv.DictReader(io.StringIO(self.call("GET", link))))
        return Recheck(counts, rows, mail_since(seen))


# Certificates and lines to send.

def certificate(number, uncertainty):
    return {"number": number, "calibrated_on": "2020-01-01", "standard_uncertainty": uncertainty,
            "degrees_of_freedom": "30"}


def any_number(is_largest):
    if is_largest:
        return f"{rng.randrange(10**79, 10**80)}e-40"
    return f"{rng.randrange(100, 1000)}e-2"


def new_line(is_largest):
    def number():
        return any_number(is_largest)

    label = "x" * (120 if is_largest else 20)
    own = [{"name": label, "sensitivity": number(), "standard_uncertainty": number(),
            "degrees_of_freedom": number()} for _ in range(99 if is_largest else 5)]
    return {"quantity": label, "range": label, "unit": label, "accredited_claim": "200",
            "budget": own + [{"name": label, "sensitivity": number(), "standard": "zener"}]}


def printed_form(names, is_largest):
    form = {name: any_number(is_largest) for name in names + ["degrees_of_freedom"]}
    return form | ({"distribution": rng.choice(list(SQUARED_DIVISORS))} if "half_width" in form else {})


def certificate_with_points(number, ids):
    return {"number": number, "calibrated_on": "2020-01-01", "points": [
        {"point": id} | printed_form(["expanded_uncertainty", "coverage_factor"], True) for id in ids]}


def line_with_points(is_largest):
    """The largest cite 100 points, or in one line of ten, have 99 coverage factors of their own."""
    cited = rng.choice([100] * 9 + [1]) if is_largest else 2
    ids = rng.sample(POINTS[:150] if is_largest else POINTS, cited)
    rows = [{"standard": CAL, "point": id} for id in ids]
    rows += [printed_form(["expanded_uncertainty", "coverage_factor"], is_largest)
             for _ in range(100 - cited if is_largest else 2)]
    rows += [] if is_largest else [printed_form(["half_width"], False)]
    return new_line(False) | {"budget": [
        row | {"name": "x" * 120, "sensitivity": rng.choice(["", "-"]) + any_number(is_largest)}
        for row in rng.sample(rows, len(rows))]}


# A model of the arithmetic, in exact fractions.

def terms_of(line, current):
    """Returns the variance and the degrees of freedom of each contribution."""
    points = {point["point"]: point for point in current.get("points", [])}
    terms, together = [], []
    for part in line["budget"]:
        if "standard" in part:
            part = part | points.get(part.get("point"), current)
        [amount] = [part[name] for name in AMOUNTS if name in part]
        scale = abs(Fraction(part["sensitivity"])) / Fraction(part.get("coverage_factor", 1))
        size = scale * Fraction(amount)
        freedom = Fraction(part["degrees_of_freedom"])
        if "point" in part:
            together.append((size, freedom))
        else:
            terms.append((size**2 / SQUARED_DIVISORS.get(part.get("distribution"), 1), freedom))
    if together:
        terms.append((sum(size for size, _ in together) ** 2, min(freedom for _, freedom in together)))
    return terms


def check(row, line, current):
    terms = terms_of(line, current)
    variance = sum(own for own, _ in terms)
    degrees = variance**2 // sum(own**2 / freedom for own, freedom in terms)
    assert int(row["effective_degrees_of_freedom"]) == degrees, row

    square = Fraction(row["coverage_factor"]) ** 2 * variance
    step = Fraction(1, 100)
    while (99 * step) ** 2 < square:
        step *= 10
    expanded = next(digits * step for digits in range(10, 100) if (digits * step) ** 2 >= square)
    assert Fraction(row["expanded_uncertainty"]) == expanded, row
    assert row["flagged"] == str(expanded > 200).lower(), row


def check_download(rows, lines, current, largest):
    """The model is slow on the largest budgets, so `largest` says how many of those to check."""
    assert [row["line"] for row in rows] == list(lines)
    for row in rows[:LARGEST_LINES][:largest] + rows[LARGEST_LINES:]:
        check(row, lines[row["line"]], current)


# The stories.

def fill_a_lab(lab):
    lines = {f"line-{i:05}": new_line(i < LARGEST_LINES) for i in range(LINES)}
    lab.save(lines)
    lab.call("PUT", "/lines/one-more", new_line(False), status=[409])
    assert lab.call("GET", "/lines?limit=200")["next"]
    report("saved the lines")
    return lines


def kill_during_a_recheck(large, lines):
    """Returns the rows of the download."""
    small = Lab("bo")
    small.save({"only": new_line(False)})

    def kill_once_the_small_lab_is_done():
        wait_for(lambda: small.newest_recheck()["finished_at"])
        done = large.newest_recheck()["recomputed"]
        report(f"the small lab finished, with {done} of the large lab's lines done")
        server.kill()
        server.wait()
        start()
        report("restarted")

    current = certificate("C-2", "7.5")
    counts, rows, mail = large.recheck("zener", current, kill_once_the_small_lab_is_done)
    report("the large lab finished, was mailed, and downloaded its recheck")
    assert f"ann: {counts['flagged']} lines over" in mail.replace(",", "")
    assert all(row["changed_standards"] == "zener" for row in rows)
    assert counts["flagged"] == sum(row["flagged"] == "true" for row in rows)
    check_download(rows, lines, current, largest=100)
    return rows


def correct_the_certificate(lab):
    correction = certificate("C-2a", "0.75") | {"calibrated_on": "2019-01-01", "replaces": "C-2"}
    _, rows, mail = lab.recheck("zener", correction)
    flagged = [row["line"] for row in rows if row["flagged"] == "true"]
    cleared = [row["line"] for row in rows
               if (row["previously_flagged"], row["flagged"]) == ("true", "false")]
    mailed = re.findall(r'"- (line-\d+):.*\n.* (exceeds|is within) ', mail)
    assert cleared
    assert mailed == [(id, "exceeds") for id in flagged] + [(id, "is within") for id in cleared]
    report(f"a correction cleared {len(cleared)} lines, and they were mailed")


def rename_during_a_recheck(lab, earlier_rows):
    """C-3 has C-2's numbers, so each line should get its result in `earlier_rows` again."""
    old_ids = [row["line"] for row in earlier_rows]
    waiting = []

    def rename(id):
        renamed = lab.call("POST", f"/lines/{id}/rename", {"id": id.rjust(64, "0")})
        if renamed["result"]["awaits_recheck"]:
            waiting.append(id)

    # From the last line back, so that most go from ahead of the recheck to behind it.
    _, rows, _ = lab.recheck("zener", certificate("C-3", "7.5"),
                             lambda: in_parallel(rename, reversed(old_ids)))
    assert waiting
    assert [row["line"] for row in rows] == old_ids
    assert [(line["id"], line["result"]["expanded_uncertainty"]) for line in lab.all_lines()] == [
        (row["line"].rjust(64, "0"), row["expanded_uncertainty"]) for row in earlier_rows]
    report(f"renamed every line, {len(waiting)} of them before a recheck had reached them")


def give_the_standard_points(lab):
    _, rows, mail = lab.recheck("zener", certificate_with_points("C-4", POINTS))
    assert [(row["flagged"], row["missing_points"]) for row in rows] == [("", "zener")] * LINES
    assert len(re.findall(r'"- 0+line-\d+:.*\n.*  Missing: zener', mail)) == LINES
    report("the standard gained points, and every line was mailed as unsupported")


def appoint_a_manager_after_many_rechecks():
    register("cell", certificate("C-1", "1"))
    lab = Lab("di")
    budget = [{"name": "Cell", "sensitivity": 1, "standard": "cell"}]
    lab.save({"only": new_line(False) | {"budget": budget}})
    [manager] = call(staff, "GET", f"{lab.path}/managers")["items"]
    call(staff, "DELETE", f"{lab.path}/managers/{manager['id']}")

    seen = len(log())
    for i in range(UNTOLD):
        upload("cell", certificate(f"D-{i}", "500"))
    call(staff, "POST", f"{lab.path}/managers", {"email": manager["email"]})
    wait_for(lambda: log()[seen:].count(f"{lab.path}/rechecks/") >= UNTOLD)
    mailed = re.findall(r"Standard cell has a new certificate, D-(\d+)", log()[seen:])
    assert sorted(map(int, mailed)) == list(range(UNTOLD))
    report(f"a new manager was mailed {UNTOLD} rechecks")


def recheck_printed_forms_and_points(lab):
    """Returns the lines that it saved."""
    lines = {f"line-{i:05}": line_with_points(i < LARGEST_LINES) for i in range(POINT_LINES)}
    lab.save(lines)
    current = certificate_with_points("C-2", POINTS)
    check_download(lab.recheck(CAL, current).rows, lines, current, largest=30)
    report("rechecked printed forms and points")
    return lines


def drop_points(lab, lines):
    counts, rows, mail = lab.recheck(CAL, certificate_with_points("C-3", POINTS[150:]))
    for row in rows:
        cited = [part["point"] for part in lines[row["line"]]["budget"] if "point" in part]
        assert row["missing_points"].split() == sorted(f"{CAL}/{id}" for id in cited if id < POINTS[150])
        assert (row["flagged"] == "") == (row["missing_points"] != "")
    unsupported = [row["line"] for row in rows if row["missing_points"]]
    assert re.findall(r'"- (line-\d+):.*\n.*  Missing: ', mail) == unsupported
    assert counts["unsupported"] == len(unsupported)
    report(f"dropped points left {len(unsupported)} lines unsupported, and they were mailed")


def main():
    global staff
    staff = log_in("staff")

    register("zener", certificate("C-1", "1"))
    ann = Lab("ann")
    plain_lines = fill_a_lab(ann)
    first_rows = kill_during_a_recheck(ann, plain_lines)
    correct_the_certificate(ann)
    rename_during_a_recheck(ann, first_rows)
    give_the_standard_points(ann)

    appoint_a_manager_after_many_rechecks()

    register(CAL, certificate_with_points("C-1", POINTS))
    cy = Lab("cy")
    point_lines = recheck_printed_forms_and_points(cy)
    drop_points(cy, point_lines)

    server.terminate()
    assert server.wait(30) == 0


start()
try:
    main()
finally:
    server.kill()
