# Library Book Drop Reconciler

An HTTP service for a library whose return kiosks keep working offline. Kiosks post their scans late, out of order and sometimes twice. The service sets fines and advances hold queues by when each book was scanned, waives the days that a kiosk was out of service, mails patrons when their holds are ready, and exports each day's fines and waivers. Staff bill from closings, which are fixed sheets of what's still to be billed or refunded. NOTES.md has the finer rules, and any open questions.

## Running it
Build it with `stet build`, and then start it:

    ADMIN_NAME=admin ADMIN_PASSWORD='a long password' SMTP=log MAIL_FROM=library@example.com tmp/main

| Setting | |
|-|-|
| `ADMIN_NAME`, `ADMIN_PASSWORD` | An admin, who adds the rest of the staff and the kiosks, and is the only one who can remove other admins. The account is made at the first start with that name, and the password is ignored after that |
| `TIME_ZONE` | The library's, such as `America/Chicago`. Without it, the server keeps the zone that it last ran in, or else uses UTC. Past fines go by it too, so a change is logged. Earlier releases didn't save it, so set it for the first start after upgrading. Back up the data first, since they won't open it again |
| `SMTP` | A mail relay with TLS, as `HOST:PORT`, or `log` to print mail while you try it out |
| `SMTP_LOGIN` | `user:password@HOST`, if the relay needs it |
| `MAIL_FROM` | The address that mail comes from |
| `HOST`, `PORT`, `HOSTS`, `DATA` | Where it listens (127.0.0.1:8080), the names that it answers to, and its folder (data/) |

In another shell, lend a book, put a patron in line for it, and return it four days late at a kiosk that was down for two of them:

```sh
call() { curl -s -X "$2" "127.0.0.1:8080$3" -H "Authorization: Bearer $1" ${4:+--json "$4"}; echo; }
field() { sed "s/.*\"$1\":\"\([^\"]*\)\".*/\1/"; }
staff=$(curl -s 127.0.0.1:8080/login --json '{"name":"admin","password":"a long password"}' | field token)

call $staff PUT /classes/book '{"daily_fine":0.25,"cap":10}'
call $staff PUT /titles/dune '{"name":"Dune"}'
call $staff PUT /items/31001 '{"title":"dune","class":"book"}'
call $staff PUT /patrons/ann '{"name":"Ann","email":"ann@example.com"}'
call $staff PUT /patrons/bo '{"name":"Bo","email":"bo@example.com"}'
call $staff POST /loans '{"item":"31001","patron":"ann","lent_at":"2026-12-01T10:00:00Z","due":"2026-12-10"}'
call $staff POST /titles/dune/holds '{"patron":"bo"}'

call $staff PUT /kiosks/north '{"name":"North door"}'
kiosk=$(call $staff POST /kiosks/north/key '{"password":"a long password"}' | field key)
call $staff POST /kiosks/north/downtime '{"from":"2026-12-10T18:00:00Z","until":"2026-12-13T09:00:00Z"}'
call $kiosk POST /scans '{"scans":[{"sequence":1,"item":"31001","scanned_at":"2026-12-14T08:00:00Z"}]}'

call $staff GET /fines/2026-12-14   # 0.50 charged and 0.50 waived
call $staff GET /titles/dune/holds  # Bo's hold is ready
```

## The morning's routine
Bill patrons from closings, since a day's sheet changes whenever a scan or a window comes in late. Record any downtime that you know of, and then close the books through yesterday. In the same shell:

```sh
day=2026-12-14                                       # yesterday
call $staff GET /closings/$day/preview               # look it over, which saves nothing
call $staff POST /closings "{\"through\":\"$day\"}"  # this can't be undone
call $staff GET /closings/$day > closing-$day.csv
```

Bill each row's `charged_change`, or refund it if it's below zero. The columns are `kind`, those of a day's sheet, `lent_at`, `charged_change` and `waived_change`. A row's `kind` is:
- `correction` if the loan has a row in an earlier closing, and its amounts have changed since.
- `late` if it has none, though its scan's date was already closed.
- `new` otherwise.

There's no need to wait for a kiosk that's offline. Closing locks nothing, and whatever arrives afterward is in the next one. Days may be skipped. The first closing takes in all of the past, so it includes the fines that you've already billed from daily sheets. To set those aside, first close through the last day that you billed.

Other changes wait while a closing is worked out. If that takes over ten seconds it may get 503, and if its rows take over 64 MiB it gets 413. Nothing is then saved. To split a large first closing, close through an earlier date first. Earlier releases won't open data that has a closing, so back it up before the first.

## Renewing a loan
Renew a loan before its book goes in the drop. To let someone off only some of their days, give a date that has passed. If the book was already in a kiosk that's offline, the renewal gets 200, but stops counting once that scan arrives, so the fine is the same as if the kiosk had been online. To explain the bill, a loan that was renewed until a later date than its `due` shows `undone_renewal`, with the `renewed_at` and `due` of its last renewal. Sheets don't show it. Earlier releases won't open data that this one has saved a loan in, so back it up before upgrading.

## Correcting an address
Save the patron with their new `email`. Each of their ready holds is mailed there, and shows `mailed` as false until it has been. An address that was corrected under an earlier release got no new mail, so to send one, change it and then change it back. Earlier releases won't open data that this one has saved a hold in, so back it up before upgrading.

## Shutting out an admin
When an admin leaves, or their password leaks:
1. Restart with a new `ADMIN_PASSWORD`, and an `ADMIN_NAME` that no clerk has and no admin has ever had.
2. Log in with those. `GET /staff` should list you with a `role` of 1. If it doesn't, the name was taken, so start again with another.
3. Send `DELETE /staff/:id` with the old admin's `id` from that list. Their sessions and password stop working at once, and going back to the old settings doesn't restore them. Until then they can still do everything but remove you.

Removing them doesn't undo what they did, so check afterward:
- **That the old password gets 401** from `POST /login`.
- **The staff.** They may have added a clerk, or still know the password that they gave one. Remove each account in `GET /staff` that you can't vouch for, and have the rest change their passwords.
- **The kiosks' keys.** These keep working, and whoever issued one may have kept it. `GET /kiosks` shows each key's `creator` and `created_at`. Look for a kiosk that you don't know, and a key that's missing or newer than it should be. Revoke or replace each key that they could have.
- **The data.** They could change whatever a clerk can, such as caps, downtime and patrons' addresses, and could post scans with a key. The log's `audit:` lines show each write's route and caller.

## Routes
Bodies are JSON, and times are RFC 3339. Send a login's `token` or a kiosk's `key` as a bearer token. A write that repeats an `idempotency-key` header is done once. A list that's marked *paged* is newest first, takes `?limit=` and `?from=`, and returns `items` and `next`.

| Who | Route | |
|-|-|-|
| Anyone | `POST /login`, `GET /healthz` | `name`, `password` |
| A kiosk | `POST /scans` | `scans`: up to 1,000 of `sequence`, `item`, `scanned_at` |
| Staff | `PUT`, `GET /classes/:id` | `daily_fine`, `cap` |
| | `PUT`, `GET /titles/:id` | `name` |
| | `PUT`, `GET /items/:barcode` | `title`, `class` |
| | `PUT`, `GET /patrons/:id` | `name`, `email`. A new `email` is sent a notice for each of the patron's ready holds |
| | `POST /loans` | `item`, `patron`, `due` (a date), and `lent_at` if it isn't now |
| | `POST /items/:barcode/renewals` | `due`, the new due date of the copy's latest loan, which may have passed. It gets 409 for the first that applies of `not_out`, `on_hold` if anyone else has a hold on the title, and `not_later`. |
| | `GET /items/:barcode/loans`, `GET /patrons/:id/loans` | Loans with their returns and present fines, paged. One that has a row in a closing shows `billed` too |
| | `POST`, `GET /titles/:id/holds` | `patron`. The list is the queue, and shows each ready hold's `copy` and whether it was `mailed` to the patron's present address |
| | `DELETE /titles/:id/holds/:patron` | Cancels a hold. A loan of the title to the patron collects it, unless the loan began earlier |
| | `POST`, `GET /kiosks/:id/downtime` | `from`, `until`. Paged |
| | `DELETE /kiosks/:id/downtime/:window` | Removes a window that was a mistake |
| | `GET /kiosks`, `GET /kiosks/:id/scans` | The kiosks, and one's scans by sequence number, paged |
| | `GET /fines/:date` | A CSV of the overdue loans that were returned that day |
| | `POST`, `GET /closings` | `through`, a date that's after the last closing's (or 409 `already_closed`) and has ended (or 409 `not_over`). Each shows `through`, `closed_at`, `rows`, `charged_change` and `waived_change`. Paged |
| | `GET /closings/:date` | A CSV of the closing through that date, which never changes |
| | `GET /closings/:date/preview` | The CSV that closing through that date would give now, or the same 409 |
| | `POST /password`, `POST /logout` | `old_password`, `password` |
| An admin | `POST`, `GET /staff` | `name`, `password` |
| | `DELETE /staff/:id` | Removes a clerk, or another admin if `ADMIN_NAME` names the caller. Any other attempt on an admin gets 403 |
| | `PUT /kiosks/:id` | `name` |
| | `POST`, `DELETE /kiosks/:id/key` | `password`. A new key is shown once, and ends the old one |

The reply to a batch gives each scan's `outcome`. A kiosk can drop those that are `recorded` or `duplicate`. The others are logged, aren't kept and use up no number, and someone needs to look at the kiosk:
- `invalid` has an `item` that isn't 1 to 64 letters, digits, hyphens or underscores, or a `scanned_at` that isn't a time from 2000-01-01T00:00:00Z on, or lacks either. That's so whatever its number is.
- `conflict` reuses the number of a different scan.
- `in_future` is over five minutes ahead of the server's clock.

A well-formed barcode that isn't in the catalog is `recorded` like any other, so watch the log for `unknown barcode`. A batch that records any logs one line, with the kiosk, how many there were and the first one's number. Look them up in `GET /kiosks/:id/scans`, since a misread leaves its loan out.

A batch gets 400 for bad JSON, a bad or missing `sequence`, an unknown field or too many scans, and 413 if it's over 1 MiB. None of it is kept.

## If a clock is wrong
Keep the kiosks' clocks right, and their keys safe. A kiosk is believed about when it made a scan, it can store any number of them, and a scan can't be voided.
- **A slow clock,** or a backdated scan from a stolen key, lowers or erases a fine for good. If the time is from before the loan began, the scan is `recorded` but doesn't return that loan, which stays out. It may shorten the copy's previous loan instead. Only a time before 2000, as after a reset to 1970, is `invalid`.
- **A fast clock** gets `in_future` until the scan's time is within five minutes of the server's. After that it's believed, so it can charge for days on which the book was already back. If the copy has been lent again by then, the scan returns the new loan.
- **Either** can put a return under the wrong cap, on the wrong side of a renewal, in or out of downtime, on the wrong day's sheet, or in the wrong order for a queue.

The server's clock says when a cap or a class changed, when a loan was renewed, and when a hold was placed. If it has been fast, correct it, and then:
- **Save each class and item again** that was saved meanwhile. The same values count as a change.
- **Repeat each renewal,** with the same date. It counts from then, and `not_later` means that it already did. As always, it's refused if the book is back or someone else has a hold.
- **Leave out `lent_at`** when you lend a copy for a hold that was placed meanwhile. The loan then counts as beginning after every hold.

That's the limit, since the server can't know which clock was right. It repairs nothing by itself, and a repeat isn't backdated, so a book that was scanned before the repeat is still fined by the old cap or date. A cap or a class doesn't reach back past a return that has arrived, even one that was dated by a fast clock. The saved times stay as they are, so a loan that gives a `lent_at` still goes by a hold's `placed_at`. A loan that the fast clock dated can't be returned by a scan from before that time, and until then its copy gets `overlaps`.

## How far it's checked
The proofs are about the functions that the routes call. These limits apply to all of them:
- What goes in and comes out is only tested. That's reading a request, passing in its values, the clock and the time zone, and writing the reply as JSON or CSV. So is saving the terms and the downtime just as staff entered them.
- What a rule says is accepted can still be refused by a limit on time, size or disk space, or by one of the checks that run on every change.
- They take the libraries' word for what the store's tables, the time zone and the keys do.

"After any requests" means that a rule is proved for every route and job, including any that's added later, starting from an empty store.

**Proved of fines:**
- After any requests, a loan's return is the first scan of its item between that loan and the next, by scan time, kiosk id and sequence number. No loan is recorded with a return that's still in the future.
- The overdue days run from the end of the due date to that scan, and are divided at the library's midnights.
- The last overdue day is waived just if the scan's own kiosk was down as it began. Each of the others is waived just if that kiosk was down all day. None is waived twice.
- The fine is the daily fine for each day that isn't waived, up to the cap, and is never negative. The cap is the loan's own or the one that its item's class had at the scan, whichever is lower.
- After any requests, a loan has the daily fine and the cap that its item's class had when the loan was recorded. Those, its patron and its first due date never change.
- After any requests, a change to a cap or to an item's class counts from when it was saved, and never from earlier. Saving the same one again counts in just that way. Even if the server's clock is set back, it leaves alone the returns that have arrived, apart from any whose scan was ahead of the server's clock.
- The same caps, loans, scans and downtime give the same fines, whenever and in whatever order the scans arrived. Renewals only matter up to the time of the scan. But the order can affect what's accepted in the first place. If a kiosk reuses a number, the first scan to arrive is kept. A loan that's recorded late can be refused until a queued scan arrives. And a scan from a fast clock stops renewals as soon as it arrives.
- A loan shows this fine, and so does a day's sheet, which has just the overdue loans that were returned in its period. It's only tested that the period is the right day, that the rows are in order with none twice, and that a page lists the right loans.

**Proved of renewals:**
- A renewal is accepted just if no return of the copy's latest loan has arrived, nobody else has a hold on its title, and the date is after the loan's present one, or is that date and a scan made now would undo it. That's then its due date, for any scan from then on. Which refusal is given is only tested.
- A renewal changes nothing else, in that loan or anywhere in the library's data. A refused one changes nothing at all.
- After any requests, each renewal is kept unaltered, with the time that it was saved.
- A loan shows, and is fined by, the latest due date that it had been given by the time of its scan. So a renewal stops counting if a scan from before it arrives. The due date on a sheet is only tested.
- A loan shows `undone_renewal` just if it was renewed until a later date than it shows, and that's its last renewal.
- A loan is never charged more for having been renewed, whatever its scan, the caps and the downtime turn out to be, in any year from 1 to 9998.

**Proved of closings,** each of which covers the loans that were scanned by the end of its date, and those that have a row in an earlier closing:
- The books can be closed or previewed through a date just if it has ended, and is after the last closing's. Which 409 is given is only tested.
- After any requests, a loan has `billed` just if it has a row, and that's the sum of its rows' changes.
- Straight after a closing, each loan that it covers has been billed exactly its `charged` and `waived`, and no other loan's bill has changed. Closing alters no loan, scan, window or cap.
- A closing has one row for each covered loan whose amounts differ from what it's been billed, and no others. Each has the right `kind`, item, patron, scan, fine and changes, and they're in scan order. The patron's name, the due date and how the times are written are only tested.
- A closing saves the rows that a preview would list at that moment, with their count and totals.
- After any requests, no closing or row has been changed or removed, and no closing has gained a row. Reading the rows back for its sheet is only tested.

**Proved of scans,** once they've been read. Reading each one's item and time, deciding that it's invalid, logging unknown barcodes, and matching a bearer token to its key are only tested:
- Each scan that a batch calls `recorded` or `duplicate` is kept, under the kiosk whose key was sent. No scan is saved that wasn't in the batch, or under another kiosk.
- A scan changes nothing if one with its kiosk and sequence number has been kept, even earlier in the same batch. Any other is kept, unless it's invalid or over five minutes in the future.
- After any requests, no kept scan has been replaced or removed.
- An invalid scan changes no other scan's outcome, nor which scans are kept.
- A scan's outcome depends only on its batch, the clock and that kiosk's own scans, so it reveals nothing else about the library.

**Proved of holds:**
- After any requests, a copy is out just when its last loan hasn't been returned.
- After any requests, no hold is ready while one ahead of it waits, there's a free copy for each ready hold, and nobody waits while a copy is spare. A hold never changes its patron, or goes back to waiting.
- No route lends a copy unless that leaves one for everybody who's ahead of the borrower. If the borrower has no hold, or placed it after the loan began, the whole queue is ahead. A loan with no `lent_at` begins after every hold. The exception is a loan whose return has already arrived, which takes no copy.
- A loan that meets that rule is accepted if its item and patron are known, it follows the item's last loan, and its return isn't in the future. Its dates are checked first, and that's only tested.
- Lending ends only the borrower's hold on that title, and only if it was placed by the time that the loan began. Canceling ends only the one that's named. Scans, new holds and changes to a copy end none.
- In a title's list of holds, the first gets the first free copy in scan order, the second gets the second, and so on, and just the ready ones have a copy. The order among copies that were never lent, and the copy in the reply to a new hold, are only tested.
- When a scan, a loan, a new or moved copy, a new hold or a canceled one makes a hold ready, a notice is queued for its patron in the same change. A notice only counts as done once the relay has taken its mail, or the hold that it names has ended or has a newer notice. That the patron really gets mailed is only tested, since the proof doesn't cover which hold a notice names, the mail's address and words, the retries or how `mailed` is shown.
- Reissuing a patron's notices queues one for each of their ready holds, marks those as not mailed, and alters no other hold. A mail for an older notice then can't mark one as mailed. That this happens just when their address changes is checked or tested, and not proved.

**Checked on every change,** which is refused if it's false:
- A new hold goes to the back of its queue. That rests on the store's ids rising, so the proofs about queues rely on this check.
- A hold only becomes ready while its patron has a notice waiting. This covers routes that are added later, but can't tell which hold the notice is for.
- When a patron's address changes, each of their ready holds stops counting as mailed and gives up its older notices, and the patron has a notice waiting.
- Nobody borrows a copy while someone ahead of them is left waiting, unless the loan is recorded with its return. The rules above about what's out, which holds are ready and the sums in `billed` are also checked, for the rows that changed.

**Only tested:** who may use each route, who may remove an admin and that they then stay out, that a kiosk or a stranger learns nothing from any other reply, that a key is shown once, that a loan's cost doesn't grow with its copy's scans, and surviving crashes and a full disk. Mail has only been tried on fake relays, and not a provider's. Generated histories compare the replies' statuses, the fines, the queues, the mail, the sheets and the closings with a plain model. They have two titles, two classes, three time zones, batches with invalid scans, removed windows and restarts. Their clock runs, so copies are moved, terms are changed, loans are renewed, holds are placed, addresses are changed and the books are closed among the loans and scans. Some of those are saved by a fast clock.

All of the data is held in memory. With 10,000 items, patrons, loans and holds, the server took 45 MB. A full batch took 0.15 s, and a sheet of 10,000 fines took 1.3 s. A renewal took 1 ms, or 5 ms for a loan that already had 20,000. A first closing of 50,000 fines took 2.7 s, with each a year overdue at a kiosk that had 1,000 windows, and slow/closing.sh repeats that. Every closing works out all past fines again, so it takes longer as they and their kiosks' windows add up.
