# Reviews

## 2027-01-07, at 51d63a9 (after renames)

**No bug found.** All of this was tried on the built server:
- **Results.** Two random runs on 2,300 lines, with every printed form and dropped points, matched a separate model in exact fractions. The coverage factors for 1 to 619 degrees of freedom matched separately computed t quantiles.
- **Renames.** Those runs renamed, saved and removed lines, reused ids and killed the server during 184 rechecks. Each download had each citing line once, under its old id, and each mail matched its download. With 20 rechecks queued, 10,000 lines were all renamed, and each recheck still counted 10,000.
- **Callers.** Strangers, another lab's manager and page cursor, a dismissed manager, a former admin, repeated requests, 20 renames to one id at once, and 8 corrections at once.
- **Odd input.** Extreme and malformed numbers and dates, unknown and repeated fields, and text that looks like a formula or a mail header.
- **Mail,** through a relay with TLS. One lab's full, deferred or hanging mailbox didn't delay another's, and mail outlived an outage and a kill.
- **Size.** Pages of 200 of the largest lines and certificates. A small lab waited 1 to 5 s behind 21 labs with the largest budgets.
- **Data.** An early build's data, killed during two rechecks, opened and finished them. A journal that's cut short, and a second server on the same data, are refused.

### For the owner to decide
README.md or NOTES.md names all but the last of these gaps. Each was seen, and could hurt a user. The worst is first.

1. **A refused warning is lost.** The relay answered `552 5.2.2 mailbox full` once. The mail was given up after that one try, and only the log says so. The lab's recheck doesn't show it, and no route sends it again.
2. **An old budget that cites a standard twice can pass when it shouldn't.** An early build saved two rows of z, with a claim of 7. With u 2, today's recheck gives 5.7, not flagged. The rows combined give 8.0, flagged. Nothing tells the lab to save the line again, and a rename keeps it as it is.
3. **A mail can name an id that's now another line's.** During a recheck, x was renamed to w, and y to x. The mail then said that x "exceeds 3", while `GET` of x showed a line that passes. Nothing in the mail or the download points to w. This is NOTES.md's open question. Giving the new id beside the old would settle it.
4. **The last mail can be the wrong one.** The relay deferred C-2's warning once, and a correction followed. "Back within the accredited claim" came first, and "over the accredited claim" 280 s later, with the later `Date`.
5. **A lab with no manager is never told.** A recheck flagged 4,003 lines while the lab had none. The manager who was appointed next got no mail about it, and the body can't see it.
6. **A lab can clear its own flag.** A manager changed a flagged line's accredited claim from 3 to 400, and it passed. The body can't see or approve claims.
7. **The body can read a lab's lines,** by appointing an address of its own, such as `staff+x@example.com`.
8. **Rounding the coverage factor can let a line pass.** u 1 with 600 degrees of freedom and a claim of 2 gives 2.0, and passes. The exact factor, 2.004, would give 2.1, and a flag.
9. **The download marks ids that look like numbers.** Lines `1.1` and `1-2`, and certificate `0042`, appear as `'1.1`, `'1-2` and `'0042`. That keeps a spreadsheet from changing them, but a script that matches on ids misses them. Neither README.md nor NOTES.md says so.

## 2027-01-07, at d755f37 (where the last review didn't look)

**No bug found.** All of this was tried on the built server:
- **Many labs.** One certificate that 20,000 labs cite was taken in 1.4 s, and all were mailed within 20 s. Thirty callers downloaded a recheck of 10,000 lines at once. While new certificates kept overtaking the work of 16 labs with the largest budgets, a small lab waited under 5 s.
- **Mail,** through a relay with TLS. A login with `@` and `:` in its password, a lab's name that looks like an encoded header, and a domain outside ASCII all worked. Mails of 11 MB and 136 MB arrived with all 10,000 lines. Twenty mails to one lab's hanging mailbox didn't delay another's.
- **Data.** When writes failed during a recheck, requests got 507 and saved nothing, and the recheck finished once writes worked again. A copy taken during a recheck, and opened through a link on one core, gave the same download. With the data folder replaced while in use, a write was refused.
- **Other builds.** 6,000 lines with extreme numbers, from the last build without points, kept their results and downloads. That build refuses the data once today's has saved a recheck. The last build without renames refuses it while a recheck has a renamed line, and opens it afterwards. A recheck that it began was finished by today's, through a rename.
- **Callers.** Idempotency keys across a kill, a password reset and a logout across a kill, a code used twice, 21 odd addresses, and paging by 1, 7 and 200. A wrong cursor gives the first page.
- **Edges.** 9.9 and just above it, claims of three digits, 1.999 and 501.9 degrees of freedom, and exponents past 64 bits.

### For the owner to decide
These are besides the nine above. Each was seen, and follows from a rule in README.md or NOTES.md, but could hurt a user. The worst is first.

1. **A standard that gains points leaves its lines on the old certificate.** z had u 1, and its next certificate, with a point of u 5, got 409 `wrong_kind`. The body registered that as z2, as NOTES.md says to. A line that cites z still passed at 2.0 against 3, where the new certificate gives 10. Nothing tells the lab to move to z2, and a new line could still cite z.
2. **When memory is full, an upload is accepted but its rechecks wait.** With `STET_MEMORY=200M`, the 35th recheck of 10,000 lines stopped partway. The next upload got 201, but another lab's line, now 10 against 3, stayed unflagged with `awaits_recheck`, and no mail went. `/healthz` said `ok`, and only the log tells the body. A restart finished both, but no route removes old rechecks to make room.
3. **A mail can blame the wrong certificate.** C-2 (u 1.1) was followed at once by C-3 (u 2). The mail for C-2 said "4.0 µV exceeds 3", and never named C-3, though C-2 gives 2.2. C-3's mail said "already flagged". Only the download shows which was used.
4. **An edit during a recheck hides what the certificate did.** Line x passed at 2.0. After an upload, and before the recheck reached x, its quantity was reworded. The mail called it "already flagged", and the download had 4.0 and `true` as its previous result, with no `changed_standards`.
5. **A misdated correction lets an old certificate become current.** A certificate from 2022 was corrected by one mistyped as 2012. One from 2015 was then taken without `replaces`, and a flagged line passed on it, though the standard also has one from 2021.
6. **A rename can hide a line from someone who's paging.** Between two pages of 3,002 lines, w was renamed to a. The pages had 3,001, with neither id.
7. **One manager's save silently replaces another's.** `PUT` overwrote a line with 200, even with `If-None-Match: *` or a wrong `If-Match`.
