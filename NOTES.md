# Notes

## Open questions about the spec
None.

## Rules that must always hold
1. My effective degrees of freedom are rounded down, never up, and are infinite only when every contribution's are.
2. Fewer degrees of freedom never get a smaller coverage factor.
3. My line is flagged exactly when its expanded uncertainty, rounded up to two significant digits, exceeds its accredited claim.
4. A new certificate recomputes every budget that cites it, even if the server crashes, and every other line keeps its result.
5. My recheck doesn't wait for another lab's thousand lines.
6. My mail lists every line that the recheck flagged, cleared or found unsupported, and no other. Nobody but my lab's current quality managers sees or changes its lines.
7. A correction is rechecked like any new certificate, and alters no earlier certificate or recheck.
8. A former admin can do nothing.
9. Once rechecked, my line never passes on an uncertainty that the current certificate doesn't give.
10. An uncertainty in a printed form gives exactly the result of its unrounded standard uncertainty.
11. A rename changes nothing but one line's id, and a refused one changes nothing.
12. A warning that has reached none of my lab's managers is sent to the next one, and never to anyone who isn't a current manager.
13. Only a correction can make a calibration current while a later one stands unreplaced.

## Other rules
- "About 95%" is 95.45%, with factors to the nearest hundredth, as in the tables that labs work from (GUM G.2, EA-4/02). So the factor for infinite degrees of freedom is 2.00, and so is that for 600, where the exact one is 2.004.
- An uncertainty, a half-width or a sensitivity of zero is refused, and the lab leaves that row out.
- An uncertainty is sent in one whole form, with its `degrees_of_freedom`: `standard_uncertainty`, or `expanded_uncertainty` with a `coverage_factor` of at least 1. A stated row may instead have `half_width` with a `distribution`, and a certificate may not. Anything else gets 400. Replies show the form that was sent.
- A number has up to 40 digits on each side of its point. A longer one is refused, and never rounded.
- A contribution's degrees of freedom needn't be whole, but are at least 1, since less could round down to 0.
- A request's body has up to 64 KiB, or 128 KiB if it has a certificate, so that 200 of the longest points fit.
- A lab has up to 10,000 lines, and a budget 1 to 100 contributions. Names are one line of up to 120 bytes. The ids of lines, standards and points are up to 64 letters, digits, dots, dashes or underscores, and their case matters.
- The accreditation body keeps one register of standards, and only it uploads certificates. A lab's quality managers enter its lines, including each accredited claim.
- The reply to an upload tells the body how many labs cite the standard, as `labs_to_recheck`. With few labs, that can give away which ones do.
- A budget's rows are checked in order, and the first wrong one is refused. Its `field` is as in `budget[2].standard` for an unregistered standard, or a repeated standard or point. It's as in `budget[2].point` if the current certificate lacks the point, or has points and the row names none.
- A certificate has one uncertainty, or 1 to 200 `points` with different ids, which are shown in the order sent. A later one may add or drop points, or be of the other kind, and is rechecked like any other.
- Rows that cite points of one standard count as one contribution: the sum of each uncertainty times its sensitivity without its sign, with the fewest of their degrees of freedom.
- A recheck leaves a line unsupported if the current certificate lacks a row's point, or has points and the row names none. That lasts until it's rechecked with a certificate that gives what it cites, or is saved with what's certified. Its result's numbers and `flagged` are null, their cells are empty, and `missing_points` names each once, as in `cal/100V` or just `cal`, in byte order.
- An unsupported line counts as recomputed and `unsupported`, and not as flagged or cleared, in every recheck of any standard that it cites. When a recheck gives it a result again, it's cleared if it's within its claim, and otherwise flagged, but not "already flagged".
- A certificate's uncertainty is in its standard's unit, which never changes. Units aren't converted, so that's up to the sensitivity.
- A certificate is refused if its standard already has one of that number, or if its date is in the future. Without `replaces`, it's also refused if any that hasn't been replaced is from a later calibration. A wrong `replaces` gets `not_current` ahead of those, and a null counts as none.
- A line is computed as it's saved. If it's over its claim then, the reply says so, and no mail is sent.
- A renamed line keeps its result, even if it's flagged, unsupported or awaiting a recheck. Renaming starts no recheck and sends no mail, and works at the limit of 10,000 lines. The old id is free at once.
- A rename is refused with 404 for anyone but the lab's managers, then 400 for a wrong `id`, 404 for no such line, and 409 `taken` if another of the lab's lines has the id. Renaming a line to its own id gets 200.
- A recheck that began before a rename has the line once, under its old id, even if it's still under way. Later ones use the new id, and the previous result carries over.
- A line that's first saved while a recheck is under way already has the new certificate, and may be left out of that recheck.
- A recheck uses the certificates that are current when it reaches each line, so a corrected one takes over at once. The CSV says which of the standard's certificates each line used, and so does its entry in the mail, if that isn't the recheck's own.
- When several of a line's standards get certificates together, the first recheck to reach it shows the whole change, and names them all in `changed_standards`. The later ones show no change, and name none.
- A recheck has only the lines that cite the standard, at any of its points, as they were at the time. A lab with none gets no recheck. The download is refused until the recheck has finished.
- A recheck's id is unique only within its lab. The rechecks that one upload starts all have the same one.
- The combined uncertainty is shown cut to six digits, for information only.
- The mail has every recomputed line that exceeds its claim, and marks those that already did. Unsupported lines follow, under "Without a certified point:", each with its missing points. Last are those that were flagged or unsupported and now pass, under "Back within their claim:". If there are none of the three, there's no mail.
- The subject counts the flagged lines, or else the unsupported, as in "North Lab: 2 lines without a certified point", or else the cleared, as in "North Lab: 2 lines back within the accredited claim".
- Mails needn't arrive in order. A correction's "back within" can come days before the warning that it ends, so each mail has "Finished at:" after "Lines over their claim".
- A recheck that finished before cleared lines were mailed gets no new mail. If its mail was still waiting to be sent, that lists them too.
- A recheck's mail goes to those who are managers when it finishes, and to each who becomes one before the relay has accepted it for any. That's so even if it only clears lines, or a later recheck has overtaken it. Each has to be a manager as a try begins, and gets it even if another has had it by then.
- A mail is retried for 30 days, for each manager. After a crash it may arrive twice, with the same Message-ID. Someone who's dismissed and appointed again is a new manager, so a mail that had reached nobody is sent to them once, and its 30 days begin again.
- A mail has reached a manager once the relay accepts it, even if it bounces afterwards, or they haven't chosen a password yet.
- Once the relay has refused a recheck's mail outright, it's tried once an hour, for 30 days from then, whatever the later replies are. Until then, tries are up to ten minutes apart. A password code that's refused outright isn't tried again.
- A manager who has no password yet is mailed a code each time that they're appointed. Only the newest works, for seven days. After that `/forgot` sends nothing, and the body has to appoint them again.
- The body's accounts don't see a lab's lines or rechecks, and appointing one as a manager is refused.
- A former admin's login gets 403 `shut_out`. Their address can't be used again, as `ADMIN_EMAIL` or for a manager. If an earlier build gave them a manager's seat, it stays listed until it's dismissed, but gets no mail.
- Addresses in `FORMER_ADMINS` are matched in any case. The first wrong one is named, and the server exits with 2, without adding `ADMIN_EMAIL`'s account either.
- Former admins are shut out even if that leaves the body no account, as when `ADMIN_PASSWORD` is refused as too weak, which is only logged. A start with a new `ADMIN_EMAIL`, or a better password, adds one.
- Labs, accounts, standards and rechecks can't be deleted. Rechecks are kept for ever, in memory, at about 3 MB for each of 10,000 ordinary lines.
