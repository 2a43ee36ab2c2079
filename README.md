# Accreditation Scope Recheck

This HTTP service tells calibration labs when a new certificate takes them over their accredited claims.

An accreditation body keeps a register of reference standards. Each lab's quality managers enter the lines of their scope, with an uncertainty budget behind every line. When the body uploads a standard's new certificate, each budget that cites it is recomputed in the background. The managers are mailed the lines that need their attention, and can download the whole recheck as CSV.

NOTES.md has the finer rules, including those for renames and mail.

## Running it

    stet build
    ADMIN_EMAIL=body@example.com ADMIN_PASSWORD='a long password' \
      MAIL_FROM=rechecks@example.com SMTP=log tmp/main

Then, in another bash shell, the body registers a standard and a lab, and appoints a manager:

    api() { curl -s "127.0.0.1:8080$2" -H "Authorization: Bearer $1" "${@:3}"; }
    field() { python3 -c "import json, sys; print(json.load(sys.stdin)$1)"; }
    log_in() { curl -s 127.0.0.1:8080/login -d "name=$1&password=a+long+password" | field '["token"]'; }

    BODY=$(log_in body@example.com)
    api $BODY /standards --json '{"id": "zener-10v", "name": "Zener reference, 10 V", "unit": "µV",
      "certificate": {"number": "C-1", "calibrated_on": "2025-11-03",
        "standard_uncertainty": 1, "degrees_of_freedom": "infinite"}}'
    LAB=/labs/$(api $BODY /labs --json '{"name": "North Lab"}' | field '["id"]')
    api $BODY $LAB/managers --json '{"email": "ann@example.com"}'

Ann is mailed a code, which the server prints after "Code:". Set `CODE` to that. She then chooses a password and saves a line, whose expanded uncertainty is 3.2 µV:

    curl -s 127.0.0.1:8080/password -d "code=$CODE&password=a+long+password"
    ANN=$(log_in ann@example.com)
    api $ANN $LAB/lines/dcv-10 -X PUT --json '{"quantity": "DC voltage", "range": "1 V to 10 V",
      "unit": "µV", "accredited_claim": 3.5, "budget": [
        {"name": "Reference", "sensitivity": 1, "standard": "zener-10v"},
        {"name": "Repeatability", "sensitivity": 1, "standard_uncertainty": 1, "degrees_of_freedom": 3}]}'

A new certificate takes it to 4.7 µV, which is over her claim. So she's mailed, and downloads the recheck:

    api $BODY /standards/zener-10v/certificates --json '{"number": "C-2",
      "calibrated_on": "2026-11-02", "standard_uncertainty": 2, "degrees_of_freedom": 50}'
    sleep 1
    api $ANN $LAB/rechecks/$(api $ANN $LAB/rechecks | field '["items"][0]["id"]')/lines.csv

## Settings

| Setting | Meaning |
|-|-|
| `ADMIN_EMAIL`, `ADMIN_PASSWORD` | Adds an account for the body, the first time that this address is given |
| `FORMER_ADMINS` | Addresses, separated by commas, of the body's accounts to shut out for good |
| `MAIL_FROM` | The address that mail comes from |
| `SMTP`, `SMTP_LOGIN` | The relay's `host:port`, or `log` to print mail, and if it needs one, `user:password@host`. The relay has to offer TLS |
| `HOST`, `PORT`, `HOSTS` | Where it listens (127.0.0.1 and 8080), and the names that it answers to |
| `DATA` | The folder for its data (`data`) |

## Routes

| Who | Route | What it does |
|-|-|-|
| Anyone | `POST /login`, `/forgot`, `/password` | Logs in with `name` and `password`, mails a code to `name`, or sets a `password` with a `code` |
| Anyone | `GET /healthz` | Says that it's up |
| Signed in | `POST /logout`, `GET /labs` | Ends that session, or lists the caller's labs. The body sees them all |
| The body | `POST /labs` | Registers a lab |
| The body | `POST`, `GET /labs/:lab/managers`, `DELETE …/:manager` | Appoints, lists or dismisses managers |
| The body | `POST /standards`, `POST /standards/:standard/certificates` | Registers a standard, or uploads a certificate and starts the rechecks |
| The body, any manager | `GET /standards`, `GET /standards/:standard/certificates` | Lists the register, or a standard's certificates |
| The lab's managers | `GET /labs/:lab/lines`, and `PUT`, `GET`, `DELETE …/:line` | Lists, saves, shows or removes lines, with their results |
| The lab's managers | `POST /labs/:lab/lines/:line/rename` | Gives a line a new id, sent as in `{"id": "dc-1"}` |
| The lab's managers | `GET /labs/:lab/rechecks`, `GET …/:recheck`, `GET …/:recheck/lines.csv` | Lists rechecks, shows one's progress, or downloads one that has finished |

A list has `items` and `next`, and takes `?limit=` (1 to 200, and 50 by default) and `?from=` with the last page's `next`. Send a quantity as a JSON number or a string. It comes back as a string, so that no digit is lost. A line's `awaits_recheck` is true while its result is from an older certificate.

In the download, `certificate` is the one that the line used. `changed_standards` has the line's standards whose certificate differs from the one behind its previous result. That and `missing_points` are in byte order, and separated by spaces.

## Budgets and certificates

The effective degrees of freedom come from the Welch-Satterthwaite formula. The coverage factor is Student's t at 95.45%, to the nearest hundredth, as in the tables that labs work from (GUM G.2, EA-4/02). So it can be up to 0.25% below the exact one: 600 degrees of freedom get 2.00, and not 2.004. The rest of the arithmetic is exact, though the combined uncertainty is shown cut to six digits.

**Forms.** A certificate, a point or a row that cites no standard has `degrees_of_freedom`, and its uncertainty in just one of these forms. Anything else gets 400. Replies show the form that was sent.

| Form | The standard uncertainty |
|-|-|
| `standard_uncertainty` | As it is |
| `expanded_uncertainty` and `coverage_factor`, which is at least 1 | The first over the second |
| `half_width` and `distribution`, only in a row | The half-width over √3 for `rectangular`, √6 for `triangular` or √2 for `u_shaped` |

**Points.** In place of its one uncertainty, a certificate may have 1 to 200 `points` with different ids, which are shown in the order sent. Each is as in `{"point": "10V", "standard_uncertainty": 2, "degrees_of_freedom": 20}`, and a row cites it by giving `point` beside `standard`.

Rows are taken as uncorrelated, except those that cite points of one standard. They count as one contribution: the sum of each uncertainty times its sensitivity without its sign, with the fewest of their degrees of freedom. Two rows can't cite one standard at the same point, or both at none, so combine them by adding their sensitivities.

**Unsupported lines.** A new certificate may add or drop points, or go from having some to having none, or the reverse. Once it's rechecked, a line is *unsupported* if it names a point that the current certificate lacks, or names none and the certificate has points. Its result's numbers and `flagged` are null, their cells are empty, and its `missing_points` are as in `["cal/10V"]`, or `["cal"]` if it names no point. Each of its rechecks counts it as recomputed and `unsupported`, until a certificate gives what it cites again, or the lab saves it with what's certified.

**Corrections.** An upload gets 409 `superseded` if a certificate that hasn't been replaced is from a later calibration. To correct the current certificate, the body uploads one with a new number, and with the mistaken number in `replaces`. It becomes current, even with an earlier date, and both stay in the list as they were sent. A `replaces` of null counts as none, and any other number gets 409 `not_current`, ahead of the checks on the date and the new number.

## What to watch for

- The download puts an apostrophe before text that a spreadsheet would change, so the line `1.1` is `'1.1`.
- When two managers save a line, the last save wins. `If-Match` is ignored.
- A manager can clear a flag by raising the line's claim, and the body can't see that.
- A mail that's larger than the relay allows never arrives, and only the log says so. The download still has every line.
- When memory is full, an upload can get 201 while its rechecks wait, and only the log says why.

## What's proved and what's tested

`stet prove --thorough` checks the proofs, and `stet test --thorough --scripts` runs the tests.

**Proved for any budget,** from its numbers once they're read, to the fields and cells that are written as JSON and CSV:
- A form is accepted only if it's complete and unmixed, and counts as its exact standard uncertainty. Rows that cite one standard's points count as one contribution, as above.
- The effective degrees of freedom are the formula's exact value rounded down, and are infinite exactly when every contribution's are. Fewer never get a smaller coverage factor.
- The expanded uncertainty is the coverage factor times the combined uncertainty, rounded up to two significant digits. A line is flagged exactly when that exceeds its claim.
- An expanded uncertainty, a coverage factor and a claim are printed exactly, and the flag agrees with the printed numbers. A line shows both a flag and an expanded uncertainty, or neither.

**Proved for every route and job:**
- A new result comes from the line's own claim and budget and the newest certificates, even if they changed while a worker was computing it. The line has no result exactly if those certificates give one of its rows no uncertainty, and `missing_points` names just those, once each.
- No line is saved with two rows that cite the same thing.
- Apart from a save, only a rename adds or alters a line. It moves one line and its result, as they are, to a free id in the same lab.
- Only a correction can make a calibration current while a later one stands unreplaced.
- A new certificate starts a recheck in every lab that cites its standard.
- A recheck records each line's own text and claim, its previous and new results, and just the standards whose certificates differ between the two. Its count of flagged lines is 0 exactly if it flagged none, and likewise for unsupported lines.
- Only the body changes labs, managers and the register, and only a lab's managers change its lines.
- None of the body's own accounts is appointed as a manager. The body can still appoint any other address, including one whose mail it reads.
- Certificates, and what a recheck found, are never altered or removed.

**Proved of one job's own code,** as far as the call that queues the next job:
- A recheck recomputes only lines that cite its standard, and queues batches until it has finished. Then it queues mail for each manager exactly if it flagged or cleared a line, or found one unsupported.
- A mail counts as having reached nobody until the relay accepts it. Such mails are queued for each new manager, and for nobody who already was one.
- A rename notes the line's new id for each recheck that's under way, and leaves their notes on other lines alone.
- The check that opens a lab's rows to a request or a mail passes exactly its current managers. The compiler checks that only rechecks, and the store's rules and indexes, read them in any other way.

The proofs take the store's and the sign-in library's word for what they do, and say nothing of a call that panics.

**Checked at every change, but not proved.** A change that breaks one of these saves nothing:
- A recheck can't finish while a line that cites its standard has a result from an older certificate than the recheck's.
- A result changes only with its line, or with a certificate that the line cites.
- A new result is saved with a note of which certificates are current, which a rename keeps.
- A lab has at most 10,000 lines.

**Only tested:**
- Reading numbers and saved data, and that each coverage factor is the t quantile.
- That a valid request saves what it was sent, and that the other refusals are right.
- That a recheck does finish, through crashes, disk faults, and racing edits and renames, with the right counts and one row for each citing line, under its old id.
- That a small lab doesn't wait for large ones, though their turns aren't exactly equal.
- The mail's text, including which lines it lists, and that it arrives, through outages, refusals and changes of manager.
- That each other field of a reply or the download shows what its name says.
- That a manager who's appointed can get in, and a former admin can't.
- That no reply shows or depends on another lab's lines or rechecks.

## Sizes

All data is held in memory, and saved to disk before each reply. Labs, accounts, standards and rechecks can't be deleted. These figures are for a lab of 10,000 lines, on four cores:
- Ordinary lines are rechecked in about 2 s, and each recheck keeps about 3 MB.
- With 100 rows of the longest numbers in every line, it takes about 15 s and 500 MB, or 2 minutes if each row has a coverage factor too. The mail can be 15 MB.
- If every line cites 100 standards and they all get certificates together, the 100 rechecks take about 20 minutes and 1.4 GB. A download can be 70 MB, and a mail 80 MB.
- If every line loses 100 points with the longest ids, that adds 130 MB to the download and to the mail.

## Older builds

Their data opens, with the same results, but the proofs cover only what this build saves. Upgrading it is only tested.
- A line that cites a standard twice is rechecked with those rows as independent, which can hide a flag, until its lab saves it again.
- Rows from before the download had `changed_standards` leave it empty.
- A recheck that finished before cleared lines were mailed, or before new managers were, gets no new mail. If its mail was still waiting, that lists cleared lines too.
- A former admin who was given a manager's seat stays listed until they're dismissed, but gets no mail.

Take a backup before upgrading, since going back may need it:
- A build from before points can't open upgraded data.
- A build from before renames needs every recheck to have finished.
- A build from before new managers were sent earlier mail refuses the data while a mail has reached nobody, or once one has been sent that way.
- A build that refuses a standard's change to or from points can't finish its rechecks once there has been one.
