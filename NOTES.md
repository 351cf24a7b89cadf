# Notes

## Open questions about the spec
None.

## Rules that must always hold
1. My fine depends on when I returned the book, and not on when, or in what order, the scans arrived.
2. I don't pay for a day that the kiosk was out of service, and no day is waived twice.
3. I never pay more than the cap that the item's class had when I returned it, and no later change to a cap or a class alters my fine.
4. A scan that's sent twice counts once, and one that was acknowledged is never lost.
5. Nobody jumps the hold queue, and copies go to it in order of scan time, kiosk id and sequence number.
6. When my hold is ready I'm mailed, at the address that the library has for me now, and a copy is kept for me.
7. A kiosk's key can only post that kiosk's scans, and only staff can see or change anything else.
8. A scan that's `invalid` never changes what happens to another scan.
9. No loan ends a hold that I placed after that loan began.
10. Straight after a closing, the changes in all the rows of each loan that it covers add up to exactly that loan's `charged` and `waived`. Nothing is billed twice or missed, whenever its scans and windows arrived.
11. A closing's sheet and totals never change, whatever happens later to scans, downtime, caps, patrons' names or the time zone.
12. Renewing never raises my fine.
13. Renewing never changes a loan's patron, start or terms, any other loan, or anyone's hold.
14. A removed admin can't get back in.

## Other rules
### Fines and closings
- A book is on time through the midnight that ends its due date. Each calendar day that's begun after that is overdue, whether or not the library is open. A date that the library's clocks skipped isn't a day.
- A window of downtime includes its start and not its end. The amount `waived` is what the patron saved, so it's 0 if the other days reach the cap.
- A loan's `terms` show the lower of its own cap and its item's. Its own stays even if it's 0 from a fine-free week. Its item's goes by the class that the item was in at the scan, or is the present one until there's a scan, and doesn't count if the item wasn't catalogued yet.
- A cap or an item's class counts from the instant that it's saved, or from just after the latest return if the server's clock has been set back. Those from a release that kept no history of them count as having always applied.
- A loan has no fine until its return is scanned, so to return books at the desk, register the desk as a kiosk. A fine is never final, and payments aren't recorded.
- A closing goes by the time zone that the server is running in, both for when its date ends and for whether a scan is `late`. A date that's both closed and not over, as after a change of zone, gets `already_closed`.

### Loans
- An item can be lent again before its scan arrives. The old loan is `unscanned` until then. A scan at the very instant of a new loan returns the old one.
- A loan can't begin before its item's last loan began or was returned (409 `overlaps`), in the future, or before the year 2000. It also gets `overlaps`, for up to five minutes, if a scan that's ahead of the server's clock would return it.
- A loan that's recorded late goes by the scans that have arrived. If its own has, it takes no copy, and never gets `on_hold`. But it then gets `overlaps` while the last borrower's scan is missing, and the last borrower is charged meanwhile.
- A renewal counts from the instant that it's saved, so an earlier scan undoes it, even if that's only because the kiosk's clock is slow.
- A renewal goes by the holds on the title that the copy is in now, even if other copies are spare.

### Scans
- A scan that returns no loan counts if its loan is recorded later.
- A batch logs one line for the unknown barcodes that it records, with the kiosk, their count and the number of the first in the batch, which needn't be the lowest.
- A malformed scan that an earlier release kept gets `invalid`, and not `duplicate`, if it's sent again.
- Kiosk ids are compared as text, so `k10` comes before `k2`. A kiosk's sequence numbers have to carry on when it gets a new key.

### Holds and mail
- A hold is on a title, and a patron has at most one on each. It never expires.
- Copies that were never lent go to the queue first, by barcode. An earlier scan, a loan or a canceled hold can change which copy a ready hold gets, so the mail names only the title.
- A loan of any copy collects the borrower's hold on its title, if that was placed at or before its `lent_at`, or it has no `lent_at`. If it collects none, the whole queue is ahead of it, including the borrower's own later hold. It gets 409 `on_hold` unless it leaves a copy for everybody ahead.
- A copy can't be moved to another title while a ready hold needs it, even if it's lost. Nothing in the catalog can be deleted, so to withdraw a copy, move it to a title that's kept for that.
- Any difference in a patron's `email` is a change of address, even one of case, or back to an earlier address. A mail that the relay is already taking still goes to the old address.
- A notice is tried until it's sent or its hold ends. One that the relay refuses is tried again at each midnight UTC, and whenever the patron is saved. After a crash, a mail can arrive twice.

### Input
- An id or a barcode is 1 to 64 letters, digits, hyphens or underscores, and case matters. A title's, a patron's or a kiosk's name is up to 500 bytes, and can't be blank. A daily fine or a cap is 0 to 1,000,000, with at most two decimal places. A bad id or an impossible date in a path gets 404.
- `ADMIN_NAME` is matched without regard to case, as a login's name is. If it's unset, or names a clerk or a removed admin, nobody can remove an admin.
