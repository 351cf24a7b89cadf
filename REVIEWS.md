# Reviews

## 2027-01-07, after renewals (1db0f35)
**No bug found.** All of this was run against the built server.

- **Fines, sheets and closings** agreed with an independent model in about 4,800 comparisons, over nine zones. That took in clock changes at midnight, a skipped date, times a microsecond either side of midnight, ties, shuffled and repeated scans, removed windows and restarts.
- **Odd input:** years 0 and 9999, offsets, leap seconds, the largest sequence number, bad scans among good ones, paging through ties, and formulas, quotes and line breaks in names.
- **Callers:** a stranger, a kiosk, a clerk, a removed clerk, a replaced key, repeated idempotency keys, and races between renewals, between loans and between closings.
- **Mail,** through a STARTTLS relay on loopback: odd titles, names and addresses, a good address behind 120 bad ones, and an outage with a restart.
- **Storage:** five kills while busy lost none of 2,082 acknowledged scans. A second server on the same data is refused.
- **Size:** a sheet and a closing of 50,000 fines each took under 2 s, and a full batch against 10,000 holds took 0.1 s.

### For the owner to decide
These follow from rules or gaps that README.md, NOTES.md or the ticket gives, but each could hurt someone. All were seen, and the worst are first. Unless it says otherwise, the fine is 0.25 a day, and the book was due 10 days ago.

1. **A renewal that got 200 can be undone, and nobody is told.** Renew until 14 days from today, and then post a scan from an hour ago. The loan goes back to its old date and is charged 2.50, where the ticket's words give 0.00. This is NOTES.md's open question. It also happens to staff who do renew first: a scan 2 seconds later, at a kiosk whose clock is 30 seconds slow, gave the same 2.50. Renewing again then gets `not_out`, and no route forgives a fine. Should the renewal stand, or at least be shown as undone?
2. **A patron can be billed for the next borrower's time.** Ann's book was due 40 days ago, and her scan from 41 days ago is missing. Bo's loan from 15 days ago isn't recorded yet when his scan from yesterday arrives. Ann is charged 9.75, and Bo's loan gets `overlaps`. It comes right when her scan arrives, but if that's lost, staff can only mend it by posting one with a kiosk's key.
3. **A wrong scan can't be voided.**
   - One that's backdated to the day after the loan began erases the fine, and the true scan changes nothing.
   - One from a clock that's 4 minutes fast, arriving after the copy is lent to Bo, returns Bo's new loan. So his can never be overdue, and Ann's stays `unscanned` with no fine.
   - One that's dated 1970 is `recorded`, so the kiosk drops it, but the loan stays out.
   - A kiosk that reuses a number gets `conflict`, and that loan stays out too.
4. **Staff can't correct a slip in a loan.** After a renewal until 2072 in place of 2027, the right date gets `not_later`. Lending the copy again leaves the first loan `unscanned`, which the ticket set out to end. Likewise a loan that's recorded while its class says 25 a day by mistake keeps that rate, and was charged 10.00 in place of 2.50. One that's recorded while the cap is 0 is never fined.
5. **Closings can become impossible as the years add up.** With 100,000 past fines at one kiosk, a closing with nothing new took 6.5 s when that kiosk had 5,000 windows, and got 503 after 19 s when it had 10,000. A scan waited up to 10 s meanwhile. Closing fewer days wouldn't help, since each closing works out every past fine.
6. **A lost copy keeps making holds ready.** Moving it off its title gets `on_hold` while Bo's hold is ready. Canceling his hold mails Cy that it's ready, and the move is refused again. It can only be withdrawn once the title has more free copies than holds.
7. **Only the scanning kiosk's downtime is waived,** as the spec says. A patron whose usual kiosk was down for all 10 days, and who then used another, pays the full 2.50.
8. **Changing `TIME_ZONE` changes past fines.** Going from UTC to Pacific/Kiritimati took one from 2.50 to 2.25. Only the log says so.
9. **A patron can go unmailed.** `zoë@example.com` is accepted, but can't be sent through a relay without SMTPUTF8. The hold stays ready and never expires, and only the log and `mailed: false` show it.

### Also noticed
- A journal that's cut in half after a clean stop is refused. After a kill, the server starts with what's left (91 of 300 scans), and logs only a torn last line. That's the store library's way, but it's a reason to copy the data only as `stet doc BACKUPS` says.
- The server's clock counts whole milliseconds. So a client on the same machine that sends the present time as `lent_at`, in microseconds, usually gets 400. Leaving `lent_at` out avoids that.
