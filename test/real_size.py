#!/usr/bin/env python3
"""Runs the built server with a lab of 10,000 lines, kills it partway through a recheck, and checks
the download against exact fractions. Then it corrects the certificate, and checks the mail against
the download, and renames every line as another recheck runs. Then their standard gains points.
A new manager gets 1,000 mails that had reached nobody. Another lab's lines have printed forms and
cite points, some of which are then dropped.
The argument is how many lines of each lab have the largest budget."""
import csv, http.client, io, json, os, random, re, subprocess, sys, time
from concurrent.futures import ThreadPoolExecutor
from fractions import Fraction

LINES = 10_000
LARGEST_LINES = int(sys.argv[1]) if len(sys.argv) > 1 else 100
POINT_LINES = max(2_000, LARGEST_LINES)
UNTOLD = 1_000
CAL = "cal".ljust(64, "_")
POINTS = [f"{i:064}" for i in range(200)]
AMOUNTS = ["standard_uncertainty", "expanded_uncertainty", "half_width"]
SQUARED_DIVISORS = {"rectangular": 3, "triangular": 6, "u_shaped": 2}
PASSWORD = "a long password"
rng = random.Random(1)


def call(token, method, path, body=None, status=(200, 201, 204)):
    connection = http.client.HTTPConnection("127.0.0.1", int(os.environ["PORT"]), timeout=60)
    headers = {"content-type": "application/json"} if body else {}
    if token:
        headers["authorization"] = f"Bearer {token}"
    connection.request(method, path, body and json.dumps(body), headers)
    reply = connection.getresponse()
    text = reply.read().decode("utf-8-sig")
    connection.close()
    assert reply.status in status, (method, path, reply.status, text)
    return json.loads(text) if text.startswith("{") else text


def wait_for(find):
    deadline = time.monotonic() + 300
    while not (found := find()):
        assert server.poll() is None and time.monotonic() < deadline, log()[-2000:]
        time.sleep(0.02)
    return found


def log():
    with open("server.log") as file:
        return file.read()


def mail_since(seen):
    """Another core may log a request between two lines of a mail, so this leaves those out."""
    return "".join(line for line in log()[seen:].splitlines(True) if " mail: " in line)


def start():
    settings = dict(ADMIN_EMAIL="staff@example.com", ADMIN_PASSWORD=PASSWORD, SMTP="log",
                    MAIL_FROM="rechecks@example.com")
    process = subprocess.Popen([os.environ["PROGRAM"]], env=os.environ | settings,
                               stdout=subprocess.PIPE, stderr=open("server.log", "a"))
    assert process.stdout.readline(), log()
    return process


def log_in(name):
    return call("", "POST", "/login", {"name": f"{name}@example.com", "password": PASSWORD})["token"]


def new_lab(name):
    path = "/labs/" + call(staff, "POST", "/labs", {"name": name})["id"]
    seen = len(log())
    call(staff, "POST", f"{path}/managers", {"email": f"{name}@example.com"})
    code = wait_for(lambda: re.search(r"Code: ([\w.-]+)", log()[seen:]))[1]
    call("", "POST", "/password", {"code": code, "password": PASSWORD})
    return log_in(name), path


def certificate(number, uncertainty):
    return {"number": number, "calibrated_on": "2020-01-01", "standard_uncertainty": uncertainty,
            "degrees_of_freedom": "30"}


def any_number(is_largest):
    if is_largest:
        return f"{rng.randrange(10**79, 10**80)}e-40"
    return f"{rng.randrange(100, 1000)}e-2"


def new_line(is_largest):
    def number():
        return any_number(is_largest)

    label = "x" * (120 if is_largest else 20)
    own = [{"name": label, "sensitivity": number(), "standard_uncertainty": number(),
            "degrees_of_freedom": number()} for _ in range(99 if is_largest else 5)]
    return {"quantity": label, "range": label, "unit": label, "accredited_claim": "200",
            "budget": own + [{"name": label, "sensitivity": number(), "standard": "zener"}]}


def printed_form(names, is_largest):
    form = {name: any_number(is_largest) for name in names + ["degrees_of_freedom"]}
    return form | ({"distribution": rng.choice(list(SQUARED_DIVISORS))} if "half_width" in form else {})


def certificate_with_points(number, ids):
    return {"number": number, "calibrated_on": "2020-01-01", "points": [
        {"point": id} | printed_form(["expanded_uncertainty", "coverage_factor"], True) for id in ids]}


def line_with_points(is_largest):
    """The largest cite 100 points, or in one line of ten, have 99 coverage factors of their own."""
    cited = rng.choice([100] * 9 + [1]) if is_largest else 2
    ids = rng.sample(POINTS[:150] if is_largest else POINTS, cited)
    rows = [{"standard": CAL, "point": id} for id in ids]
    rows += [printed_form(["expanded_uncertainty", "coverage_factor"], is_largest)
             for _ in range(100 - cited if is_largest else 2)]
    rows += [] if is_largest else [printed_form(["half_width"], False)]
    return new_line(False) | {"budget": [
        row | {"name": "x" * 120, "sensitivity": rng.choice(["", "-"]) + any_number(is_largest)}
        for row in rng.sample(rows, len(rows))]}


def terms_of(line, current):
    """Returns the variance and the degrees of freedom of each contribution."""
    points = {point["point"]: point for point in current.get("points", [])}
    terms, together = [], []
    for part in line["budget"]:
        if "standard" in part:
            part = part | points.get(part.get("point"), current)
        [amount] = [part[name] for name in AMOUNTS if name in part]
        scale = abs(Fraction(part["sensitivity"])) / Fraction(part.get("coverage_factor", 1))
        size = scale * Fraction(amount)
        freedom = Fraction(part["degrees_of_freedom"])
        if "point" in part:
            together.append((size, freedom))
        else:
            terms.append((size**2 / SQUARED_DIVISORS.get(part.get("distribution"), 1), freedom))
    if together:
        terms.append((sum(size for size, _ in together) ** 2, min(freedom for _, freedom in together)))
    return terms


def check(row, line, current):
    terms = terms_of(line, current)
    variance = sum(own for own, _ in terms)
    degrees = variance**2 // sum(own**2 / freedom for own, freedom in terms)
    assert int(row["effective_degrees_of_freedom"]) == degrees, row

    square = Fraction(row["coverage_factor"]) ** 2 * variance
    step = Fraction(1, 100)
    while (99 * step) ** 2 < square:
        step *= 10
    expanded = next(digits * step for digits in range(10, 100) if (digits * step) ** 2 >= square)
    assert Fraction(row["expanded_uncertainty"]) == expanded, row
    assert row["flagged"] == str(expanded > 200).lower(), row


def newest_recheck(token, path):
    return call(token, "GET", f"{path}/rechecks")["items"][0]


def all_lines(token, path):
    page = {"next": ""}
    while page.get("next") is not None:
        page = call(token, "GET", f"{path}/lines?limit=200&from={page['next']}")
        yield from page["items"]


def recheck_points(token, path, sent):
    """Uploads a certificate, and returns the rows of its download and what was mailed meanwhile."""
    seen = len(log())
    call(staff, "POST", f"/standards/{CAL}/certificates", sent)
    wait_for(lambda: newest_recheck(token, path)["finished_at"])
    link = f"{path}/rechecks/{newest_recheck(token, path)['id']}/lines.csv"
    wait_for(lambda: link in log()[seen:])
    return list(csv.DictReader(io.StringIO(call(token, "GET", link)))), mail_since(seen)


def report(step):
    print(f"{time.monotonic() - began:5.1f} s  {step}", flush=True)


began = time.monotonic()
server = start()
try:
    staff = log_in("staff")
    call(staff, "POST", "/standards",
         {"id": "zener", "name": "Zener", "unit": "V", "certificate": certificate("C-1", "1")})
    (ann, large), (bo, small) = new_lab("ann"), new_lab("bo")
    lines = {f"line-{i:05}": new_line(i < LARGEST_LINES) for i in range(LINES)}
    with ThreadPoolExecutor(8) as pool:
        list(pool.map(lambda id: call(ann, "PUT", f"{large}/lines/{id}", lines[id]) and None, lines))
    call(ann, "PUT", f"{large}/lines/one-more", new_line(False), status=[409])
    call(bo, "PUT", f"{small}/lines/only", new_line(False))
    assert call(ann, "GET", f"{large}/lines?limit=200")["next"]
    report("saved the lines")

    current = certificate("C-2", "7.5")
    call(staff, "POST", "/standards/zener/certificates", current)
    wait_for(lambda: newest_recheck(bo, small)["finished_at"])
    done = newest_recheck(ann, large)["recomputed"]
    report(f"the small lab finished, with {done} of the large lab's lines done")

    server.kill()
    server.wait()
    server = start()
    report("restarted")
    wait_for(lambda: newest_recheck(ann, large)["finished_at"])
    recheck = newest_recheck(ann, large)
    wait_for(lambda: f"ann: {recheck['flagged']} lines over" in log().replace(",", ""))
    report("the large lab finished, and was mailed")

    sheet = call(ann, "GET", f"{large}/rechecks/{recheck['id']}/lines.csv")
    report("downloaded")
    rows = list(csv.DictReader(io.StringIO(sheet)))
    assert [row["line"] for row in rows] == list(lines)
    assert all(row["changed_standards"] == "zener" for row in rows)
    assert recheck["flagged"] == sum(row["flagged"] == "true" for row in rows)
    for row in rows[:LARGEST_LINES][:100] + rows[LARGEST_LINES:]:
        check(row, lines[row["line"]], current)

    seen = len(log())
    correction = certificate("C-2a", "0.75") | {"calibrated_on": "2019-01-01", "replaces": "C-2"}
    call(staff, "POST", "/standards/zener/certificates", correction)
    link = f"{large}/rechecks/{newest_recheck(ann, large)['id']}/lines.csv"
    wait_for(lambda: link in log()[seen:])
    rows = list(csv.DictReader(io.StringIO(call(ann, "GET", link))))
    flagged = [row["line"] for row in rows if row["flagged"] == "true"]
    cleared = [row["line"] for row in rows
               if (row["previously_flagged"], row["flagged"]) == ("true", "false")]
    mailed = re.findall(r'"- (line-\d+):.*\n.* (exceeds|is within) ', mail_since(seen))
    assert cleared
    assert mailed == [(id, "exceeds") for id in flagged] + [(id, "is within") for id in cleared]
    report(f"a correction cleared {len(cleared)} lines, and they were mailed")

    # From the last line back, so that most go from ahead of the recheck to behind it.
    def rename(id):
        return call(ann, "POST", f"{large}/lines/{id}/rename", {"id": id.rjust(64, "0")})["result"]

    call(staff, "POST", "/standards/zener/certificates", certificate("C-3", "7.5"))
    with ThreadPoolExecutor(8) as pool:
        waiting = sum(result["awaits_recheck"] for result in pool.map(rename, reversed(lines)))
    assert waiting
    wait_for(lambda: newest_recheck(ann, large)["finished_at"])
    link = f"{large}/rechecks/{newest_recheck(ann, large)['id']}/lines.csv"
    rows = list(csv.DictReader(io.StringIO(call(ann, "GET", link))))
    assert [row["line"] for row in rows] == list(lines)
    assert [(line["id"], line["result"]["expanded_uncertainty"]) for line in all_lines(ann, large)] == [
        (row["line"].rjust(64, "0"), row["expanded_uncertainty"])
        for row in csv.DictReader(io.StringIO(sheet))]
    wait_for(lambda: link in log())
    report(f"renamed every line, {waiting} of them before a recheck had reached them")

    seen = len(log())
    call(staff, "POST", "/standards/zener/certificates", certificate_with_points("C-4", POINTS))
    link = f"{large}/rechecks/{newest_recheck(ann, large)['id']}/lines.csv"
    wait_for(lambda: link in log()[seen:])
    rows = list(csv.DictReader(io.StringIO(call(ann, "GET", link))))
    assert [(row["flagged"], row["missing_points"]) for row in rows] == [("", "zener")] * LINES
    assert len(re.findall(r'"- 0+line-\d+:.*\n.*  Missing: zener', mail_since(seen))) == LINES
    report("the standard gained points, and every line was mailed as unsupported")

    call(staff, "POST", "/standards",
         {"id": "cell", "name": "Cell", "unit": "V", "certificate": certificate("C-1", "1")})
    di, path = new_lab("di")
    budget = [{"name": "Cell", "sensitivity": 1, "standard": "cell"}]
    call(di, "PUT", f"{path}/lines/only", new_line(False) | {"budget": budget})
    [manager] = call(staff, "GET", f"{path}/managers")["items"]
    call(staff, "DELETE", f"{path}/managers/{manager['id']}")
    seen = len(log())
    for i in range(UNTOLD):
        call(staff, "POST", "/standards/cell/certificates", certificate(f"D-{i}", "500"))
    call(staff, "POST", f"{path}/managers", {"email": manager["email"]})
    wait_for(lambda: log()[seen:].count(f"{path}/rechecks/") >= UNTOLD)
    mailed = re.findall(r"Standard cell has a new certificate, D-(\d+)", log()[seen:])
    assert sorted(map(int, mailed)) == list(range(UNTOLD))
    report(f"a new manager was mailed {UNTOLD} rechecks")

    first = certificate_with_points("C-1", POINTS)
    call(staff, "POST", "/standards",
         {"id": CAL, "name": "Calibrator", "unit": "V", "certificate": first})
    cy, path = new_lab("cy")
    lines = {f"line-{i:05}": line_with_points(i < LARGEST_LINES) for i in range(POINT_LINES)}
    with ThreadPoolExecutor(8) as pool:
        list(pool.map(lambda id: call(cy, "PUT", f"{path}/lines/{id}", lines[id]) and None, lines))
    current = certificate_with_points("C-2", POINTS)
    rows, _ = recheck_points(cy, path, current)
    assert [row["line"] for row in rows] == list(lines)
    for row in rows[:LARGEST_LINES][:30] + rows[LARGEST_LINES:]:
        check(row, lines[row["line"]], current)
    report("rechecked printed forms and points")

    rows, logged = recheck_points(cy, path, certificate_with_points("C-3", POINTS[150:]))
    for row in rows:
        cited = [part["point"] for part in lines[row["line"]]["budget"] if "point" in part]
        assert row["missing_points"].split() == sorted(f"{CAL}/{id}" for id in cited if id < POINTS[150])
        assert (row["flagged"] == "") == (row["missing_points"] != "")
    unsupported = [row["line"] for row in rows if row["missing_points"]]
    assert re.findall(r'"- (line-\d+):.*\n.*  Missing: ', logged) == unsupported
    assert newest_recheck(cy, path)["unsupported"] == len(unsupported)
    report(f"dropped points left {len(unsupported)} lines unsupported, and they were mailed")

    server.terminate()
    assert server.wait(30) == 0
finally:
    server.kill()
