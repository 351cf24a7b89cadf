# Notes

## Open questions about the spec
None.

## Rules that must always hold
1. My fine depends on when I returned the book, and not on when, or in what order, the scans arrived.
2. I don't pay for a day that the kiosk was out of service, and no day is waived twice.
3. I never pay more than the cap that the item's class had when I returned it, and no later change to a cap or a class alters my fine.
4. A scan that's sent twice counts once, and one that was acknowledged is never lost.
5. Nobody jumps the hold queue, and copies go to it in order of scan time, kiosk id and sequence number.
6. When my hold is ready I'm mailed, at the address that the library has for me now, and a copy is kept for me.
7. A kiosk's key can only post that kiosk's scans, and only staff can see or change anything else.
8. A scan that's `invalid` never changes what happens to another scan.
9. No loan ends a hold that I placed after that loan began.
10. Straight after a closing, the changes in all the rows of each loan that it covers add up to exactly that loan's `charged` and `waived`. Nothing is billed twice or missed, whenever its scans and windows arrived.
11. A closing's sheet and totals never change, whatever happens later to scans, downtime, caps, patrons' names or the time zone.
12. Renewing never raises my fine.
13. Renewing never changes a loan's patron, start or terms, any other loan, or anyone's hold.
14. A removed admin can't get back in.

## Other rules
- A book is on time through the midnight that ends its due date. Each calendar day that's begun after that is overdue, whether or not the library is open. A date that the library's clocks skipped isn't a day.
- A loan keeps the daily fine and the cap that its item's class had when the loan was recorded, even a cap of 0 from a fine-free week that it began before or outlasts. Its fine stops at that cap, or at the one in force at the scan's time if that's lower, going by the class that the item was in then. A loan's `terms` show the lower cap, and use the present one until there's a scan.
- A change to a cap or to an item's class counts from the instant that it's saved, and so does saving the same one again. If the server's clock has been set back, it counts from just after the latest return instead. A scan from before its item was catalogued goes by the loan's cap alone. In data from a release that kept no history of them, the caps and classes count as having always applied.
- A loan's last overdue day is waived if the scan's kiosk was out of service at the instant that the day began. Each earlier day needs downtime from midnight to midnight. A window includes its start and not its end.
- Days are waived before the cap applies. The amount `waived` is what the patron saved, so it's 0 if the other days reach the cap.
- A fine is never final. An earlier scan, or a change to the downtime or the time zone, changes it, and changes the sheet for its day. If it's been billed, the next closing carries the difference. Payments aren't recorded.
- A closing covers each loan whose return was scanned on or before its `through`, and each that has a row in an earlier closing. It has a row for those whose `charged` or `waived` differs from what they've been billed, so a change to only a name, a scan or a count of days gets none.
- A closing goes by the time zone that the server is running in, both for when its date ends and for whether a scan is `late`. A scan's date is that of the day's sheet that would have it.
- A date that's both closed and not over, as after a change of time zone, gets `already_closed`. An impossible date in a path gets 404, even for a preview.
- A loan has no fine until its return is scanned. To return books at the desk, register the desk as a kiosk.
- A renewal counts from the instant that it's saved. A returned loan is fined by the due date that it had at the scan's time, and that's the `due` that it shows, in sheets and closings too. So staff have to renew before the book is scanned, and an earlier scan that undoes a renewal can raise a fine. One that's saved after the scan's time doesn't count, even if that's only because the kiosk's clock is slow.
- A renewal goes by the holds on the title that the copy is in now, even if other copies are spare. The borrower's own hold doesn't stop it, and stays.
- An item can be lent again before its scan arrives. The old loan is `unscanned` until then. A scan at the very instant of a new loan returns the old one.
- A loan can't begin before its item's last loan began or was returned (409 `overlaps`), in the future, or before the year 2000. It also gets `overlaps`, for up to five minutes, if a scan that's ahead of the server's clock would return it.
- A loan that's recorded late goes by the scans that have arrived, so it may be refused until a queued one comes. It gets `overlaps` if the last borrower's scan is missing and its own isn't, and the last borrower is charged meanwhile. If its own scan is missing, it counts as out, and can get `on_hold`.
- If a kiosk reuses a sequence number for a different scan, the first to arrive stands.
- Kiosks' clocks are trusted. There's no quota on scans, and no way to void one. A scan that returns no loan, such as one of an unknown barcode, is kept, and counts if its loan is recorded later.
- The first unknown barcode that the log names is the first in its batch, which needn't have the lowest number.
- A scan that an earlier release kept stays as it is, even if it would now be `invalid`. If it's sent again, it gets `invalid` and not `duplicate`.
- Kiosk ids are compared as text, so `k10` comes before `k2`. A kiosk's sequence numbers have to carry on when it gets a new key.
- A hold is on a title, and a patron has at most one on each. It never expires.
- A hold is ready at once if there's a spare copy. Copies that were never lent go to the queue first, by barcode.
- A ready hold stays ready. If an earlier scan arrives, the copies are dealt out again in scan order, so the mail names the title and not the copy.
- A patron can borrow any copy of a title if that leaves one for everybody ahead of them, and otherwise gets 409 `on_hold`. So the copy that's shown for a ready hold can change, as it does when an earlier hold is canceled.
- A loan whose return has arrived by the time that it's recorded takes no copy, so it never gets `on_hold`.
- A loan only collects a hold that was placed at or before its start, and one with no `lent_at` begins after every hold that's already been placed. If the borrower's hold is later, it stays, and they count as behind the whole queue, that hold included.
- A copy can't be moved to another title while a ready hold needs it, even if it's lost. Nothing in the catalog can be deleted, so to withdraw a copy, move it to a title that's kept for that.
- Any difference in a patron's `email` is a change of address, even one of case, or back to an earlier address. A mail that the relay is already taking still goes to the old address, but doesn't count as `mailed`.
- A notice is tried until it's sent or its hold ends. One that the relay refuses is tried again at each midnight UTC, and whenever the patron is saved. After a crash, a mail can arrive twice.
- `ADMIN_NAME` is matched without regard to case, as a login's name is. If it's unset, or names a clerk or a removed admin, nobody can remove an admin.
- An id or an item's barcode is 1 to 64 letters, digits, hyphens or underscores, and case matters. A daily fine or a cap is 0 to 1,000,000, with at most two decimal places.
