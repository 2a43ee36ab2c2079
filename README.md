# Accreditation Scope Recheck

An HTTP service for an accreditation body and its calibration labs. The body keeps a register of reference standards, and each lab's quality managers enter their scope, with an uncertainty budget behind every line. When the body uploads a standard's new certificate, each budget that cites it is recomputed in the background. The managers are mailed the lines that exceed their accredited claim, those that have lost a certified point, and those that are back within their claim, and can download the whole recheck as CSV.

A budget's contributions are taken as uncorrelated, except for points of one standard. Their effective degrees of freedom come from the Welch-Satterthwaite formula, and the coverage factor is Student's t at 95.45%. The arithmetic is exact, with no floats. NOTES.md has the decisions that SPEC.md left open.

Two rows that cite one standard, at the same point if it has any, have the same error, so such a budget is refused with 400. Combine them into one row, by adding their sensitivities. A line that was saved with a repeat before that rule still opens, and is rechecked with those rows as independent, which can hide a flag. It's put right only when its lab saves it again.

## Running it

    stet build
    ADMIN_EMAIL=body@example.com ADMIN_PASSWORD='a long password' \
      MAIL_FROM=rechecks@example.com SMTP=log tmp/main

| Setting | Meaning |
|-|-|
| `ADMIN_EMAIL`, `ADMIN_PASSWORD` | Adds an account for the accreditation body, the first time that this address is given |
| `FORMER_ADMINS` | Addresses, separated by commas, of the body's accounts to shut out at the start. That's for good, even if the setting is later dropped. If one was never the body's, or is `ADMIN_EMAIL`, the server names it and stops, and shuts nobody out |
| `MAIL_FROM` | The address that mail comes from |
| `SMTP`, `SMTP_LOGIN` | The relay's `host:port`, or `log` to print mail, and if it needs one, `user:password@host`. The relay has to offer TLS |
| `HOST`, `PORT`, `HOSTS` | Where it listens (127.0.0.1 and 8080), and the names that it answers to |
| `DATA` | The folder for its data (`data`) |

Then, in another shell, the body registers a standard and a lab, and appoints a manager:

    api() { curl -s "127.0.0.1:8080$2" -H "Authorization: Bearer $1" "${@:3}"; }
    field() { python3 -c "import json, sys; print(json.load(sys.stdin)$1)"; }
    log_in() { curl -s 127.0.0.1:8080/login -d "name=$1&password=a+long+password" | field '["token"]'; }

    BODY=$(log_in body@example.com)
    api $BODY /standards --json '{"id": "zener-10v", "name": "Zener reference, 10 V", "unit": "µV",
      "certificate": {"number": "C-1", "calibrated_on": "2025-11-03",
        "standard_uncertainty": 1, "degrees_of_freedom": "infinite"}}'
    LAB=/labs/$(api $BODY /labs --json '{"name": "North Lab"}' | field '["id"]')
    api $BODY $LAB/managers --json '{"email": "ann@example.com"}'

Ann is mailed a code, which `SMTP=log` prints. With that in `CODE`, she chooses a password and saves a line, whose expanded uncertainty is 3.2 µV:

    curl -s 127.0.0.1:8080/password -d "code=$CODE&password=a+long+password"
    ANN=$(log_in ann@example.com)
    api $ANN $LAB/lines/dcv-10 -X PUT --json '{"quantity": "DC voltage", "range": "1 V to 10 V",
      "unit": "µV", "accredited_claim": 3.5, "budget": [
        {"name": "Reference", "sensitivity": 1, "standard": "zener-10v"},
        {"name": "Repeatability", "sensitivity": 1, "standard_uncertainty": 1, "degrees_of_freedom": 3}]}'

A new certificate takes it to 4.7 µV, so she's mailed, and downloads the recheck:

    api $BODY /standards/zener-10v/certificates --json '{"number": "C-2",
      "calibrated_on": "2026-11-02", "standard_uncertainty": 2, "degrees_of_freedom": 50}'
    sleep 1
    api $ANN $LAB/rechecks/$(api $ANN $LAB/rechecks | field '["items"][0]["id"]')/lines.csv

An upload gets 409 `superseded` if one of the standard's certificates that hasn't been replaced is from a later calibration. The same date is allowed. To correct a mistaken certificate, the body uploads one with a new number, and with `replaces`, the number of the standard's current certificate. It may then have any date that isn't in the future. Any other `replaces` gets 409 `not_current`. The correction becomes current and starts rechecks, and is shown with its `replaces`. The mistaken one stays in the list.

When her scope is renumbered, Ann renames the line. It keeps its budget and its result, and an id that another of her lines has gets 409 `taken`:

    api $ANN $LAB/lines/dcv-10/rename --json '{"id": "dc-1"}'

Rechecks that began before the rename have the old id, in their downloads and their mail, even if they're still under way. Later ones have the new id.

## Mail

A recheck's mail is tried for 30 days, and no reply from the relay ends that. After an outright refusal, as for a full mailbox or an unknown address, it's tried about once an hour, and holds up no other mail. So a mail can be days late, and come after a newer one. Its "Finished at:" is its recheck's `finished_at`.

Until the relay has accepted a recheck's mail for one of the lab's managers, it's also sent to each who becomes one, however much later, with 30 days of their own. Appointing someone who's already that lab's manager sends none. Rechecks that finished under a build without this rule get no new mail.

**A mail that's larger than the relay allows never arrives,** since it isn't split or shortened. Only the log says so. With 10,000 lines, a mail can be about 15 MB, or about 80 MB if 100 standards of every line get certificates together, and missing points can add 130 MB. The download still has every line.

## Printed forms and points

A certificate, a point or a stated row has `degrees_of_freedom`, and its uncertainty in one of these forms. Dividing rounds nothing, and replies show the form that was sent.

| Form | The standard uncertainty |
|-|-|
| `standard_uncertainty` | As it is |
| `expanded_uncertainty` and `coverage_factor`, which is at least 1 | The first over the second |
| `half_width` and `distribution`, only in a stated row | The half-width over √3 for `rectangular`, √6 for `triangular` or √2 for `u_shaped` |

In place of its one uncertainty, a certificate may have up to 200 `points`. A row then gives `point` beside `standard`. This line's expanded uncertainty is 5.0 µV:

    api $BODY /standards --json '{"id": "cal", "name": "Multifunction calibrator", "unit": "µV",
      "certificate": {"number": "K-1", "calibrated_on": "2026-03-02", "points": [
        {"point": "1V", "expanded_uncertainty": 1, "coverage_factor": 2, "degrees_of_freedom": "infinite"},
        {"point": "10V", "expanded_uncertainty": 4, "coverage_factor": 2, "degrees_of_freedom": "infinite"},
        {"point": "100V", "expanded_uncertainty": 45, "coverage_factor": 2.13, "degrees_of_freedom": 20}]}}'
    api $ANN $LAB/lines/dcv-step -X PUT --json '{"quantity": "DC voltage step", "range": "1 V to 10 V",
      "unit": "µV", "accredited_claim": 6, "budget": [
        {"name": "Top", "sensitivity": 1, "standard": "cal", "point": "10V"},
        {"name": "Bottom", "sensitivity": -1, "standard": "cal", "point": "1V"}]}'

The errors at a standard's points may go together. So those rows count as one contribution: the sum of each uncertainty times its sensitivity without its sign, with the fewest of their degrees of freedom.

A new certificate may add or drop points, and may have points where the last had none, or none where it had some. Once it's rechecked, a line is *unsupported* if it names a point that the current certificate lacks, or names none and the certificate has points, even just one. Its result's numbers and `flagged` are null, and its `missing_points` are as in `["cal/10V"]`, or `["cal"]` if it names no point. Each of its rechecks counts it as `unsupported`, and mails it under "Without a certified point:", until a certificate gives what it cites again or the lab saves the line with what's certified.

## Routes

| Who | Route | What it does |
|-|-|-|
| Anyone | `POST /login`, `/forgot`, `/password` | Logs in with `name` and `password`, mails a code to `name`, or sets a `password` with a `code` |
| Anyone | `GET /healthz` | Says that it's up |
| Signed in | `POST /logout`, `GET /labs` | Logs out, or lists the caller's labs. The body sees them all |
| The body | `POST /labs` | Registers a lab |
| The body | `POST`, `GET /labs/:lab/managers`, `DELETE …/:manager` | Appoints, lists or dismisses managers |
| The body | `POST /standards`, `POST /standards/:standard/certificates` | Registers a standard, or uploads a certificate and starts the rechecks |
| The body, any manager | `GET /standards`, `GET /standards/:standard/certificates` | Lists the register, or a standard's certificates |
| The lab's managers | `GET /labs/:lab/lines`, and `PUT`, `GET`, `DELETE …/:line` | Lists, saves, shows or removes lines, with their results |
| The lab's managers | `POST /labs/:lab/lines/:line/rename` | Gives a line the new `id` in the body, and changes nothing else |
| The lab's managers | `GET /labs/:lab/rechecks`, `GET …/:recheck`, `GET …/:recheck/lines.csv` | Lists rechecks, shows one's progress, or downloads it |

A list has `items` and `next`, and takes `?limit=` (up to 200) and `?from=` with the last page's `next`. Send a quantity as a JSON number or a string. It comes back as a string, so that no digit is lost. A line's `awaits_recheck` is true while its result is from an older certificate.

The download's last column is `missing_points`, separated by spaces, and an unsupported result's cells are empty. The one before it, `changed_standards`, has the line's standards whose certificate differs from the one behind its previous result, in byte order and separated by spaces. It's empty in rows that were recorded before the column was added. If it has a standard other than the recheck's, the line's entry in the mail lists them all, as in "New certificates: a b". If the row's `certificate` isn't the recheck's own, because a later one came before the line's turn, the entry ends with that, as in "Certificate used: C-3".

## What's proved and what's tested

**Proved,** for any budget's numbers:
- A printed form counts as its exact standard uncertainty, and the rows that cite one standard's points count as one contribution, as above. A form is accepted only if it's complete, and isn't mixed with another.
- The effective degrees of freedom are the formula's exact value rounded down, and are infinite exactly when every contribution's are.
- Fewer degrees of freedom never get a smaller coverage factor.
- The expanded uncertainty is the least number of two significant digits that isn't below the coverage factor times the combined uncertainty.
- A line is flagged exactly when that exceeds its claim. So a line that's over its claim before that rounding is always flagged.
- Printing an expanded uncertainty, a coverage factor or a claim keeps its exact value. In a line's reply and in a row of the download, the flag is true exactly when the printed expanded uncertainty is more than the printed claim. A line shows both a flag and an expanded uncertainty, or neither.

Those proofs start once a request's numbers have been read, and stop at the fields and cells that the libraries write as JSON and CSV. They take the coverage factor from a table, to the nearest hundredth, so it can be up to 0.25% below the exact one.

**Proved for every route and job:**
- When a line is saved, or a recheck changes its result, the result follows those rules. It comes from the line's own claim and budget, and the newest certificate of each standard that it cites. That holds even if the line or a certificate changed while a worker was computing it.
- Such a line has no result, and so can't pass, exactly if the newest certificate gives one of its rows no uncertainty: it lacks the row's point, or has points and the row names none. Its `missing_points` name just those, once each and in byte order.
- No line is saved with two rows that cite the same standard and point, or the same standard and no point.
- The only other way that a line is added or altered is a rename. That moves one line and its result, as they are, to an id that was free in the same lab, and changes no other line, result, certificate or recheck.
- Only a correction can make a calibration current while a later one stands unreplaced.
- A new certificate, including a correction, starts a recheck in every lab that has a line which cites its standard.
- For each line that it reaches, a recheck records the line's own text and claim, its previous result, and its new result or missing points. It also records just the standards whose certificates differ between the two results.
- A recheck's count of flagged lines is 0 exactly if it flagged none, and likewise for unsupported lines. The counts themselves are only tested.
- Only the body changes labs, managers and the register, and only a lab's managers change its lines.
- None of the body's own accounts is appointed as a manager. The body can still appoint any other address, including one whose mail it reads.
- Certificates, and what a recheck found, are never altered or removed.

**Proved of a recheck's own code:** it recomputes only lines that cite its standard. It queues its first batch, and then another until it has finished. Then it queues mail for each of the lab's managers exactly if it flagged or cleared a line, or found one unsupported. These proofs stop at the call that queues a job.

**Proved of the mail's own code:** a recheck whose mail is queued is noted as having reached nobody, and a try ends that only if the relay accepted the mail. Whichever route makes someone a manager queues that lab's noted mails for them, and does so for nobody who already was its manager. These proofs also stop at the call that queues a job, so that the mail then arrives is only tested.

**Proved of a rename's own code:** it notes the line's new id for each recheck that's under way, and leaves their notes on other lines alone. That the recheck then lists the line once, under its old id, is only tested.

It's also proved that the check which opens a lab's rows to a request or a mail passes exactly its current managers. The compiler checks that only rechecks, and the store's own rules and indexes, read them in any other way.

The proofs take the store's and the sign-in library's word for what they do, and say nothing of a call that panics. They cover what this build saves, and don't look again at older rows.

**Checked at every change, but not proved.** A change that breaks one of these saves nothing:
- A recheck can't finish while a line that cites its standard has a result from an older certificate than the recheck's.
- A result changes only with its line, or with a certificate that the line cites.
- A new result is saved with a note of which certificates are current. A rename keeps that note as it is.
- A lab has at most 10,000 lines.

**Only tested:**
- Reading numbers, from a request or from the saved data, upgrading an older build's data, and printing the degrees of freedom and the combined uncertainty.
- That each coverage factor is the t quantile, to the nearest hundredth.
- That a valid request is accepted, and saves the line or the certificate that it was sent, and that a budget which names no certified point is refused, and its reply names the right row.
- The other rules on which dates, numbers, points and `replaces` an upload may have.
- Which renames are refused, that those change nothing, and that the others move the line that was named to the id that was sent, with no mail.
- That a recheck does finish, through crashes, disk faults, and racing edits and renames, and that its download has one row for each citing line.
- That a small lab doesn't wait for large ones, even if there are more of those than may run at once. Their turns aren't exactly equal.
- The mail's text, including which lines it lists, and its delivery, through outages, refusals and changes of manager.
- That each other field of a reply or the CSV shows what its name says.
- That a manager who's appointed can get in, even if an earlier invitation expired.
- That a former admin's tokens, password and codes stop working, and that a wrong `FORMER_ADMINS` shuts nobody out. The compiler checks that no code of ours enables an account again.
- That no reply shows or depends on another lab's lines or rechecks.

test/real_size.py runs the built server with 10,000 lines, and compares its download with exact fractions, and a correction's mail with its download. It renames them all while a recheck runs, and then gives their standard points. A new manager gets 1,000 mails that had reached nobody. It also checks the download and the mail for 2,000 lines with printed forms and points, some of which are then dropped. slow/largest.sh runs it with the largest budgets.

All data is held in memory, and saved to disk before each reply. On four cores, a lab of 10,000 ordinary lines is rechecked in about 2 s. With 100 contributions of the longest numbers in every line, it takes about 15 s and 500 MB, or about 2 minutes if each has a coverage factor too. If every line cites 100 standards and they all get certificates together, the 100 rechecks take about 20 minutes and 1.4 GB, and the largest download is 70 MB. If every line loses 100 points with the longest ids, its download and its mail are 130 MB each.

Data from before points were added is upgraded as it opens, with the same results. An older build can't open it after that, so take a backup first. Before going back to a build without renames, let every recheck finish. A build from before new managers were sent earlier mail refuses the data while a mail has reached nobody, or once one has been sent that way. Once a standard has had certificates both with and without points, don't go back to a build that refuses that, since its rechecks can't finish.
