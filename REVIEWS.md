# Reviews

## 2027-01-07, after renewals (1db0f35)
**No bug found.** All of this was run against the built server.

- **Fines, sheets and closings** agreed with an independent model in about 4,800 comparisons, over nine zones. That took in clock changes at midnight, a skipped date, times a microsecond either side of midnight, ties, shuffled and repeated scans, removed windows and restarts.
- **Odd input:** years 0 and 9999, offsets, leap seconds, the largest sequence number, bad scans among good ones, paging through ties, and formulas, quotes and line breaks in names.
- **Callers:** a stranger, a kiosk, a clerk, a removed clerk, a replaced key, repeated idempotency keys, and races between renewals, between loans and between closings.
- **Mail,** through a STARTTLS relay on loopback: odd titles, names and addresses, a good address behind 120 bad ones, and an outage with a restart.
- **Storage:** five kills while busy lost none of 2,082 acknowledged scans. A second server on the same data is refused.
- **Size:** a sheet and a closing of 50,000 fines each took under 2 s, and a full batch against 10,000 holds took 0.1 s.

### For the owner to decide
These follow from rules or gaps that README.md, NOTES.md or the ticket gives, but each could hurt someone. All were seen, and the worst are first. Unless it says otherwise, the fine is 0.25 a day, and the book was due 10 days ago.

1. **A renewal that got 200 can be undone, and nobody is told.** Renew until 14 days from today, and then post a scan from an hour ago. The loan goes back to its old date and is charged 2.50, where the ticket's words give 0.00. This is NOTES.md's open question. It also happens to staff who do renew first: a scan 2 seconds later, at a kiosk whose clock is 30 seconds slow, gave the same 2.50. Renewing again then gets `not_out`, and no route forgives a fine. Should the renewal stand, or at least be shown as undone?
2. **A patron can be billed for the next borrower's time.** Ann's book was due 40 days ago, and her scan from 41 days ago is missing. Bo's loan from 15 days ago isn't recorded yet when his scan from yesterday arrives. Ann is charged 9.75, and Bo's loan gets `overlaps`. It comes right when her scan arrives, but if that's lost, staff can only mend it by posting one with a kiosk's key.
3. **A wrong scan can't be voided.**
   - One that's backdated to the day after the loan began erases the fine, and the true scan changes nothing.
   - One from a clock that's 4 minutes fast, arriving after the copy is lent to Bo, returns Bo's new loan. So his can never be overdue, and Ann's stays `unscanned` with no fine.
   - One that's dated 1970 is `recorded`, so the kiosk drops it, but the loan stays out.
   - A kiosk that reuses a number gets `conflict`, and that loan stays out too.
4. **Staff can't correct a slip in a loan.** After a renewal until 2072 in place of 2027, the right date gets `not_later`. Lending the copy again leaves the first loan `unscanned`, which the ticket set out to end. Likewise a loan that's recorded while its class says 25 a day by mistake keeps that rate, and was charged 10.00 in place of 2.50. One that's recorded while the cap is 0 is never fined.
5. **Closings can become impossible as the years add up.** With 100,000 past fines at one kiosk, a closing with nothing new took 6.5 s when that kiosk had 5,000 windows, and got 503 after 19 s when it had 10,000. A scan waited up to 10 s meanwhile. Closing fewer days wouldn't help, since each closing works out every past fine.
6. **A lost copy keeps making holds ready.** Moving it off its title gets `on_hold` while Bo's hold is ready. Canceling his hold mails Cy that it's ready, and the move is refused again. It can only be withdrawn once the title has more free copies than holds.
7. **Only the scanning kiosk's downtime is waived,** as the spec says. A patron whose usual kiosk was down for all 10 days, and who then used another, pays the full 2.50.
8. **Changing `TIME_ZONE` changes past fines.** Going from UTC to Pacific/Kiritimati took one from 2.50 to 2.25. Only the log says so.
9. **A patron can go unmailed.** `zoë@example.com` is accepted, but can't be sent through a relay without SMTPUTF8. The hold stays ready and never expires, and only the log and `mailed: false` show it.

### Also noticed
- A journal that's cut in half after a clean stop is refused. After a kill, the server starts with what's left (91 of 300 scans), and logs only a torn last line. That's the store library's way, but it's a reason to copy the data only as `stet doc BACKUPS` says.
- The server's clock counts whole milliseconds. So a client on the same machine that sends the present time as `lent_at`, in microseconds, usually gets 400. Leaving `lent_at` out avoids that.

## 2027-01-07, a second look (a265706)
**No bug found.** This looked where the review above didn't. It was run against the built server, except that scenes were used to move the server's clock.

- **Upgrades:** data from each of four earlier releases, and from all of them in turn, after a clean stop and after a kill. Loans, fines, queues, keys, closings and unsent notices all carried over. Each earlier release then refused the data, and left it unharmed.
- **Holds and their mail** agreed with an independent model through 13,500 drawn requests, with moved copies, late loans, tied scans, renewals and kills. Each of the 1,213 holds that became ready was mailed once.
- **Relays** that need a login, refuse the password, allow three connections, stall or defer some addresses, or are busy when the server stops. No notice was lost, and good mail behind 20 stalled addresses took 83 s.
- **Input:** broken surrogates, control characters, deep nesting and odd forms of times and money, another list's `from`, kiosk ids that differ by case or prefix, odd `TIME_ZONE` values, and idempotency keys that were reused across routes, kiosks and a kill.
- **Size:** with a million loans, the server started in 2.3 s, and a closing of 50,000 fines took 1.1 s. One with the longest ids and 498-byte names also worked. Twelve previews at once under a memory limit didn't bring it down, and when its files couldn't grow it gave 507 and lost no acknowledged scan.

### More for the owner to decide
These too follow from the written rules or the libraries' defaults. All were seen, and the worst are first.

10. **An admin can't be shut out.** Restart with a new `ADMIN_NAME`, as when the first admin has left or their password has leaked. The new admin's `DELETE /staff/:id` of the old one gets 403 `outranked`, and the old password and session still work. Changing `ADMIN_PASSWORD` does nothing to an account that exists. Only someone who knows the old password can change it.
11. **A misread barcode is acknowledged, and nobody is told.** With `0031001` out, scans of `31001`, and of `0031001` with a trailing space or carriage return, are each `recorded`, so the kiosk drops them. The loan stays out, its queue doesn't move, and nothing is logged about it. No route lists the scans that matched no item, or the loans that are overdue or `unscanned`.
12. **A server clock that was ahead does harm after it's put right.** It was a week fast for these changes, and was then corrected:
    - A cap was lowered from 2.00 to 1.00, and saved again after the correction. The class and the loan both showed 1.00, but the next day's return was charged 2.00.
    - A renewal showed as counting, and repeating it got `not_later`. The next day's return undid it, and was charged 2.00 in place of 0.00.
    - Three patrons placed holds on three copies, and all were ready. Lending the first her own copy got `on_hold`, since her hold was placed "later".
13. **One kiosk can stop the others.** With `STET_MEMORY=128M`, one key filled the memory with 127,400 junk scans in under a second. After revoking it and restarting, another kiosk's batches still got 507. Scans can't be removed, so it takes more memory or a backup.
14. **Closings run out of memory long before the rest does.** A million loans took about 240 MB. With `STET_MEMORY=512M`, loans and a day's sheet worked, but closings and previews got 507. So did closing through a date before any loan, so README.md's advice to split it doesn't help. It worked with 1G.
15. **Sheets put a `'` before most ids.** The card `21234000123456` is written as `'21234000123456`, and `p1` as `'p1`, but `12` and `ann` are left alone. That protects them in a spreadsheet, but a billing system that imports a closing won't match them, and README.md doesn't say so.
16. **A mistyped address can cost a patron their notice.** Once the relay has taken the mail, the hold shows `mailed`, and correcting the address sends nothing. The hold never expires, so its copy waits.
17. **A start that fails still changes the time zone.** In America/Chicago, a start with `TIME_ZONE=UTC` logged the change, and then exited because its port was taken. The next start, without the setting, ran in UTC and logged nothing about it. A book that was on time was charged 0.25.
18. **A cap can change a fine that's already shown,** if the kiosk's clock is fast, as README.md says. A scan from 4 minutes ahead was charged 2.50, and then setting the cap to 0 made that 0.00.

### Also noticed
- Just after the admin logs in, `POST /kiosks/:id/key` issues a key with a wrong password or none, and ends the old key. README.md lists `password` with no mention of that grace, which the code sets at ten minutes.
- Sending `POST /loans` twice, with no `lent_at` or idempotency key, makes two loans and leaves the first `unscanned`. A key was remembered after 23 hours, but not after 49, and README.md gives no limit.
- `/healthz` says `ok` while scans get 507 for lack of disk space or memory.
