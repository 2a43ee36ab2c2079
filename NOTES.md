# Notes

## Open questions about the spec
None.

## Rules that must always hold
1. My effective degrees of freedom are rounded down, never up, and are infinite only when every contribution's are.
2. Fewer degrees of freedom never get a smaller coverage factor.
3. My line is flagged exactly when its expanded uncertainty, rounded up to two significant digits, exceeds its accredited claim.
4. An uncertainty in a printed form gives exactly the result of its unrounded standard uncertainty.
5. A new certificate, including a correction, recomputes every budget that cites it, even if the server crashes. Every other line keeps its result, and no earlier certificate or recheck is altered.
6. Only a correction can make a calibration current while a later one stands unreplaced.
7. Once rechecked, my line never passes on an uncertainty that the current certificate doesn't give.
8. My recheck doesn't wait for another lab's thousand lines.
9. My mail lists every line that the recheck flagged, cleared or found unsupported, and no other. If it has reached none of my lab's managers, it's sent to the next one.
10. Nobody but my lab's current quality managers sees its lines, is mailed them or changes them.
11. A rename changes nothing but one line's id, and a refused one changes nothing.
12. A former admin can do nothing.

## Other rules

### Requests
- A body has up to 64 KiB, or 128 KiB if it has a certificate.
- A number has up to 40 digits on each side of its point. A longer one is refused, and never rounded.
- An uncertainty, a half-width or a sensitivity of zero is refused. Degrees of freedom needn't be whole, but are at least 1.
- A name is one line of up to 120 bytes, and isn't blank.
- An id is up to 64 letters, digits, dots, dashes or underscores, and can't begin with a dot. Its case matters. Saving a line under a wrong id gets 404.

### The register
- A standard's unit never changes, and its certificates are in that unit. Units aren't converted, so that's up to the sensitivity.
- A certificate is refused if its standard already has one of that number, or if its date is in the future.
- The reply to an upload tells the body how many labs cite the standard, as `labs_to_recheck`. With few labs, that can give away which ones do.

### Lines
- A lab has up to 10,000 lines, and a budget 1 to 100 rows.
- A budget is refused at its first wrong row. The `field` is as in `budget[2].standard` if the standard is unregistered or the row repeats an earlier one's, and as in `budget[2].point` if the current certificate doesn't give what the row cites.
- A line is computed as it's saved. If it's over its claim then, the reply says so, and no mail is sent.
- A rename starts no recheck, sends no mail, and works at the limit of 10,000 lines. The old id is free at once.
- A rename is refused with 404 for anyone but the lab's managers, then 400 for a wrong `id`, 404 for no such line, and 409 `taken` if another of the lab's lines has the id. Renaming a line to its own id gets 200.
- A recheck that began before a rename has the line once, under its old id, even if it's still under way. Later ones use the new id, and the previous result carries over. So an id in a mail or a download may by now be another line's.
- Lines are listed in order of id, so a rename can hide one from someone who's paging.

### Rechecks
- A recheck has the lines that cite its standard, at any point, as they were at the time. A lab with none gets no recheck. A line that's first saved meanwhile already has the new certificate, and may be left out.
- A recheck uses the certificates that are current when it reaches each line. So when several come together, the first recheck to reach a line shows the whole change, and the later ones show none.
- A recheck's id is unique only within its lab. The rechecks that one upload starts all have the same one.

### What a mail says
- It lists every recomputed line that exceeds its claim. Unsupported lines follow, under "Without a certified point:", each with its missing points. Last are the cleared lines, which were flagged or unsupported and now pass, under "Back within their claim:". If there are none of the three, there's no mail.
- The subject counts the first of those kinds that it has, as in "North Lab: 2 lines over the accredited claim", "… without a certified point" or "… back within the accredited claim".
- A line is marked "already flagged" if its previous result was flagged, and not if it was unsupported. One that's saved during the recheck can be marked so, though it passed before the upload.
- If a line's `changed_standards` has any but the recheck's own, its entry lists them all, as in "New certificates: a b". If a later certificate came before the line's turn, the entry ends as in "Certificate used: C-3".
- Mails can be days late and out of order, so a correction's "back within" can come before the warning that it ends. Each has its recheck's `finished_at`, as "Finished at:", after "Lines over their claim".

### Who gets a mail
- It goes to those who are managers when its recheck finishes, and to each who becomes one, however much later, before the relay has accepted it for any. That's so even if it only clears lines, or a later recheck has overtaken it. Each has to be a manager as a try begins, and gets it even if another has had it by then.
- It has reached a manager once the relay accepts it, even if it bounces afterwards, or they haven't chosen a password yet.
- It's tried for 30 days for each manager, up to ten minutes apart, and no reply from the relay ends that. After an outright refusal, as for a full mailbox, it's tried about once an hour, for 30 days from then, and holds up no other mail. After a crash it may arrive twice, with the same Message-ID.
- Someone who's dismissed and appointed again is a new manager, so they get a mail that had reached nobody once, with 30 new days. Appointing a current manager sends none.

### Accounts
- A manager who has no password yet is mailed a code each time that they're appointed. Only the newest works, for seven days. After that `/forgot` sends nothing, and the body has to appoint them again. A code that the relay refuses outright isn't tried again.
- A former admin's login gets 403 `shut_out`. Their address can't be used again, as `ADMIN_EMAIL` or for a manager.
- Addresses in `FORMER_ADMINS` are matched in any case. If one was never the body's, or is `ADMIN_EMAIL`, the server names the first such and exits with 2, without shutting anyone out or adding `ADMIN_EMAIL`'s account.
- Former admins are shut out even if that leaves the body no account, as when `ADMIN_PASSWORD` is refused as too weak, which is only logged. A start with a new `ADMIN_EMAIL`, or a better password, adds one.
