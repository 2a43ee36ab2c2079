# Reviews

## 2027-01-07, at 51d63a9 (after renames)

**No bug found.** All of this was tried on the built server:
- **Results.** Two random runs on 2,300 lines, with every printed form and dropped points, matched a separate model in exact fractions. The coverage factors for 1 to 619 degrees of freedom matched separately computed t quantiles.
- **Renames.** Those runs renamed, saved and removed lines, reused ids and killed the server during 184 rechecks. Each download had each citing line once, under its old id, and each mail matched its download. With 20 rechecks queued, 10,000 lines were all renamed, and each recheck still counted 10,000.
- **Callers.** Strangers, another lab's manager and page cursor, a dismissed manager, a former admin, repeated requests, 20 renames to one id at once, and 8 corrections at once.
- **Odd input.** Extreme and malformed numbers and dates, unknown and repeated fields, and text that looks like a formula or a mail header.
- **Mail,** through a relay with TLS. One lab's full, deferred or hanging mailbox didn't delay another's, and mail outlived an outage and a kill.
- **Size.** Pages of 200 of the largest lines and certificates. A small lab waited 1 to 5 s behind 21 labs with the largest budgets.
- **Data.** An early build's data, killed during two rechecks, opened and finished them. A journal that's cut short, and a second server on the same data, are refused.

### For the owner to decide
README.md or NOTES.md names all but the last of these gaps. Each was seen, and could hurt a user. The worst is first.

1. **A refused warning is lost.** The relay answered `552 5.2.2 mailbox full` once. The mail was given up after that one try, and only the log says so. The lab's recheck doesn't show it, and no route sends it again.
2. **An old budget that cites a standard twice can pass when it shouldn't.** An early build saved two rows of z, with a claim of 7. With u 2, today's recheck gives 5.7, not flagged. The rows combined give 8.0, flagged. Nothing tells the lab to save the line again, and a rename keeps it as it is.
3. **A mail can name an id that's now another line's.** During a recheck, x was renamed to w, and y to x. The mail then said that x "exceeds 3", while `GET` of x showed a line that passes. Nothing in the mail or the download points to w. This is NOTES.md's open question. Giving the new id beside the old would settle it.
4. **The last mail can be the wrong one.** The relay deferred C-2's warning once, and a correction followed. "Back within the accredited claim" came first, and "over the accredited claim" 280 s later, with the later `Date`.
5. **A lab with no manager is never told.** A recheck flagged 4,003 lines while the lab had none. The manager who was appointed next got no mail about it, and the body can't see it.
6. **A lab can clear its own flag.** A manager changed a flagged line's accredited claim from 3 to 400, and it passed. The body can't see or approve claims.
7. **The body can read a lab's lines,** by appointing an address of its own, such as `staff+x@example.com`.
8. **Rounding the coverage factor can let a line pass.** u 1 with 600 degrees of freedom and a claim of 2 gives 2.0, and passes. The exact factor, 2.004, would give 2.1, and a flag.
9. **The download marks ids that look like numbers.** Lines `1.1` and `1-2`, and certificate `0042`, appear as `'1.1`, `'1-2` and `'0042`. That keeps a spreadsheet from changing them, but a script that matches on ids misses them. Neither README.md nor NOTES.md says so.
