# Notes

## Open questions about the spec
- **How much of a day has to be downtime for it to be waived?** All of it, from midnight to midnight. On the day of the return, it's from midnight to the scan. A shorter outage waives nothing.
- **What if a kiosk reuses a sequence number for a different scan?** "Applied once" and "any order gives the same fines" then disagree. The first to arrive stands, and the other is reported as a `conflict`, and logged.
- **What if a class's fine or cap changes?** A loan keeps those that its item's class had when the loan was recorded.
- **What if an earlier scan arrives after a patron has been mailed?** They stay ready. The copies are dealt out again in scan order, so the mail names the title and not the copy.

## Rules that must always hold
1. My fine depends on when I returned the book, and not on when, or in what order, the scans arrived.
2. I don't pay for a day that the kiosk was out of service, and no day is waived twice.
3. I never pay more than the cap for the item's class.
4. A scan that's sent twice counts once, and one that was acknowledged is never lost.
5. Nobody jumps the hold queue, and copies go to it in order of scan time, kiosk id and sequence number.
6. When my hold is ready I'm mailed, and a copy is kept for me.
7. A kiosk's key can only post that kiosk's scans, and only staff can see or change anything else.
