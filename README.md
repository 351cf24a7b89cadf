# Library Book Drop Reconciler

This is an HTTP service for a library whose return kiosks keep working offline, and so post their scans late, out of order and sometimes twice. It sets fines and advances hold queues by when each book was scanned. It waives the days that a kiosk was out of service, mails patrons when their holds are ready, and gives staff sheets to bill from. NOTES.md has the finer rules.

## Trying it
Build the server, and start it:

    stet build
    ADMIN_NAME=admin ADMIN_PASSWORD='a long password' SMTP=log MAIL_FROM=library@example.com tmp/main

In another shell, lend a book, put a patron in line for it, and return it four days late at a kiosk that was down for two of them:

```sh
call() { curl -s -X "$2" "127.0.0.1:8080$3" -H "Authorization: Bearer $1" ${4:+--json "$4"}; echo; }
field() { sed "s/.*\"$1\":\"\([^\"]*\)\".*/\1/"; }
staff=$(curl -s 127.0.0.1:8080/login --json '{"name":"admin","password":"a long password"}' | field token)

call $staff PUT /classes/book '{"daily_fine":0.25,"cap":10}'
call $staff PUT /titles/dune '{"name":"Dune"}'
call $staff PUT /items/31001 '{"title":"dune","class":"book"}'
call $staff PUT /patrons/ann '{"name":"Ann","email":"ann@example.com"}'
call $staff PUT /patrons/bo '{"name":"Bo","email":"bo@example.com"}'
call $staff POST /loans '{"item":"31001","patron":"ann","lent_at":"2026-12-01T10:00:00Z","due":"2026-12-10"}'
call $staff POST /titles/dune/holds '{"patron":"bo"}'

call $staff PUT /kiosks/north '{"name":"North door"}'
kiosk=$(call $staff POST /kiosks/north/key '{"password":"a long password"}' | field key)
call $staff POST /kiosks/north/downtime '{"from":"2026-12-10T18:00:00Z","until":"2026-12-13T09:00:00Z"}'
call $kiosk POST /scans '{"scans":[{"sequence":1,"item":"31001","scanned_at":"2026-12-14T08:00:00Z"}]}'

call $staff GET /fines/2026-12-14   # 0.50 charged and 0.50 waived
call $staff GET /titles/dune/holds  # Bo's hold is ready
```

## Billing
A day's sheet changes whenever a scan or a window of downtime comes in late. So bill from a *closing*, which is a fixed sheet of what's still to be billed or refunded. Each morning, record any downtime, and then close the books through yesterday:

```sh
day=2026-12-14                                       # yesterday
call $staff GET /closings/$day/preview               # this saves nothing
call $staff POST /closings "{\"through\":\"$day\"}"  # this can't be undone
call $staff GET /closings/$day > closing-$day.csv
```

Bill each row's `charged_change`, or refund it if it's below zero. A row's `kind` is `correction` if its loan is in an earlier closing, `late` if it isn't but its scan's date was already closed, and `new` otherwise.

You can skip days, and needn't wait for an offline kiosk, since whatever arrives later goes in the next closing. The first closing takes in all of the past. If you've been billing from daily sheets, first close through the last day that you billed, and set that sheet aside.

**Sheets put a `'` before most ids,** so that a spreadsheet won't change them. They write `'p1`, `'0031001` and `'21234000123456`, but leave `ann` and `31001` alone. A billing system that imports a sheet has to remove the `'`.

## Routes
Bodies are JSON, and times are RFC 3339. Send a login's `token` or a kiosk's `key` as a bearer token.

| Who | Route | Fields and notes |
|-|-|-|
| Anyone | `POST /login` | `name`, `password` |
| | `GET /healthz` | It says `ok` even while writes get 507 for lack of disk space or memory. |
| A kiosk | `POST /scans` | `scans`: up to 1,000 of `sequence`, `item`, `scanned_at` |
| Staff | `PUT`, `GET /classes/:id` | `daily_fine`, `cap` |
| | `PUT`, `GET /titles/:id` | `name` |
| | `PUT`, `GET /items/:barcode` | `title`, `class` |
| | `PUT`, `GET /patrons/:id` | `name`, `email`. A new `email` is sent a notice for each of the patron's ready holds. |
| | `POST /loans` | `item`, `patron`, `due` (a date), and `lent_at` if it isn't now |
| | `POST /items/:barcode/renewals` | `due`, for the copy's latest loan. It gets 409 for the first that applies of `not_out`, `on_hold` if anyone else has a hold on the title, and `not_later`. |
| | `GET /items/:barcode/loans`, `GET /patrons/:id/loans` | These list loans with their returns, their fines and what's been `billed` (paged). |
| | `POST`, `GET /titles/:id/holds` | `patron`. The list is the queue, with each ready hold's `copy` and whether it was `mailed` to the present address. |
| | `DELETE /titles/:id/holds/:patron` | It cancels a hold. |
| | `POST`, `GET /kiosks/:id/downtime` | `from`, `until` (paged) |
| | `DELETE /kiosks/:id/downtime/:window` | It removes a window that was a mistake. |
| | `GET /kiosks`, `GET /kiosks/:id/scans` | The scans go by sequence number (paged). |
| | `GET /fines/:date` | This is a CSV of the overdue loans that were returned that day. |
| | `POST`, `GET /closings` | `through`, a date that's after the last closing's (or 409 `already_closed`) and has ended (or 409 `not_over`). Each closing shows its count of rows and its totals (paged). |
| | `GET /closings/:date`, `GET /closings/:date/preview` | These are a closing's CSV, and the CSV or the 409 that closing would give now. |
| | `POST /password`, `POST /logout` | The first takes `old_password` and `password`. |
| An admin | `POST`, `GET /staff` | `name`, `password` |
| | `DELETE /staff/:id` | It removes a clerk, or another admin if `ADMIN_NAME` names the caller. Any other attempt on an admin gets 403. |
| | `PUT /kiosks/:id` | `name` |
| | `POST`, `DELETE /kiosks/:id/key` | A new key is shown once, and ends the old one. It takes the admin's `password`, which isn't checked for ten minutes after they log in. |

A paged list is newest first, and returns `items` and `next`. Pass `next` as `?from=` to get the following page. Its `?limit=` is 1 to 1,000, and 100 if it's left out.

A write that repeats an `idempotency-key` header is done once, but only count on that for a day, since keys expire. A loan that's sent twice with neither a key nor `lent_at` is made twice.

### Scans
The reply to a batch gives each scan's `outcome`. A kiosk can drop those that are `recorded` or `duplicate`. The others are logged, aren't kept and use up no number, and someone needs to look at the kiosk:
- An `invalid` scan lacks a well-formed barcode, or a time from 2000-01-01T00:00:00Z on, whatever its number is.
- A `conflict` reuses the number of a different scan, and the first to arrive stands.
- An `in_future` scan is over five minutes ahead of the server's clock.

A barcode that isn't in the catalog is still `recorded`, and a misread leaves its loan out. So watch the log for `unknown barcode`, and look up the scans that it names. A whole batch gets 400 for bad JSON, a bad or missing `sequence`, an unknown field or too many scans, and 413 if it's over 1 MiB.

### Renewals
Renew a loan before its book goes in the drop. To let someone off only some of their days, give a date that has passed. If the book was already in an offline kiosk, the renewal gets 200, but stops counting once that scan arrives. The loan then shows its last renewal as `undone_renewal`, though sheets don't.

## Running it for a library
| Setting | Meaning |
|-|-|
| `ADMIN_NAME`, `ADMIN_PASSWORD` | This admin's account is made at the first start with that name, and the password is ignored after that. |
| `TIME_ZONE` | This is the library's zone, such as `America/Chicago`. Without it, the server keeps the last one, or else uses UTC. Past fines go by it too, so a change is logged. Even a start that fails, as when its port is taken, can change it. |
| `SMTP`, `SMTP_LOGIN` | Give a mail relay with TLS as `HOST:PORT`, and any login as `user:password@HOST`. `SMTP=log` prints the mail instead. |
| `MAIL_FROM` | Mail comes from this address. |
| `HOST`, `PORT`, `HOSTS`, `DATA` | These say where it listens (127.0.0.1:8080), which names it answers to, and where its data goes (data/). |

### Upgrading
Back up the data first, as `stet doc BACKUPS` describes, since an earlier release may not open it once a later one has run. Early releases didn't save the time zone, so set `TIME_ZONE` for the first start. Nor did they mail a corrected address, so to send that mail, change the address and then change it back.

### Memory and time
All of the data is held in memory, where a million loans took about 240 MB. **A closing needs more than that,** since it goes through every loan. With those loans, closings and previews got 507 under `STET_MEMORY=512M`, and worked under `1G`. Splitting a closing doesn't help with that.

Other changes wait for a closing. It may get 503 if it takes over ten seconds, and gets 413 if its rows take over 64 MiB, and nothing is then saved. To split a large first closing, close through an earlier date first. One of 50,000 fines took 2.7 s, but each works out all past fines again, so they slow down as fines and downtime add up.

### Shutting out an admin
When an admin leaves, or their password leaks:
1. Restart with a new `ADMIN_PASSWORD`, and an `ADMIN_NAME` that no clerk has and no admin has ever had.
2. Log in with those. If `GET /staff` doesn't list you with a `role` of 1, the name was taken, so try another.
3. Send `DELETE /staff/:id` with the old admin's `id`, and check that their password now gets 401. Until then they can do everything but remove you.
4. Remove each account that you can't vouch for, and have the rest change their passwords.
5. Replace or revoke each kiosk key that they could have, since keys keep working. `GET /kiosks` shows each one's `creator` and `created_at`. Look for a kiosk that you don't know, or a key that's missing.
6. Look for changes to caps, downtime, addresses and the like. The log's `audit:` lines show each write's route and caller.

### If a clock is wrong
Keep the kiosks' clocks right and their keys safe, since a kiosk is believed, it can store any number of scans, and none can be voided. A slow clock or a backdated scan lowers a fine for good, or leaves a loan out if its time is from before the loan began. A fast clock can charge for days on which the book was back, or return the copy's next loan. Either can put a return under the wrong cap, renewal, downtime or day, or out of order for a queue.

If the server's own clock has been fast, correct it, and then:
- Save each class and item again that was saved meanwhile, even with the same values.
- Repeat each renewal with the same date. It counts from then, and `not_later` means that it already did.
- Leave out `lent_at` when you lend a copy for a hold that was placed meanwhile.

These repairs aren't backdated, so a book that was scanned before them is still fined by the old cap or date. A loan that the fast clock dated can't be returned by a scan from before that time, and until then its copy gets `overlaps`.

## How far it's checked
### Proved
The proofs are about the functions that the routes call. Those about stored data cover every route and job, starting from an empty store. They take the libraries' word for the store, the time zone and the keys. A request that they say is accepted can still meet a limit on time, size or space, or one of the checks below.

**Fines**
- A loan's return is its copy's first scan between that loan and the next, by scan time, kiosk id and sequence number.
- Overdue days run from the end of the due date to that scan, and are divided at the library's midnights. The last is waived just if the scan's kiosk was down as it began, and each other just if that kiosk was down all day.
- The fine is the daily fine for each day that isn't waived, up to the lower of the loan's cap and its item's cap at the scan. A loan and a day's sheet both show that fine, and the sheet has just the overdue loans that were returned in its period.
- A loan keeps its patron, its first due date and the terms that its class had when it was recorded. A change to a cap or a class never counts from before it was saved, and leaves alone the returns that have arrived, unless their scans were ahead of the server's clock.
- The same caps, loans, scans and downtime, with the same renewals up to each scan, give the same fines in whatever order the scans arrived. That order can still decide whether a scan, a loan or a renewal is accepted.

**Renewals**
- A renewal is accepted just if the copy is out, nobody else has a hold on its title, and the date is later than the present one, or is that date and a scan made now would undo it. It's kept unaltered, and changes nothing else.
- A loan shows, and is fined by, the latest due date that it had been given by the time of its scan. It shows `undone_renewal` just if it was given a later one.
- A loan is never charged more for having been renewed, in any year from 1 to 9998.

**Closings**
- The books can be closed or previewed through a date just if it has ended and is after the last closing's.
- A closing covers the loans that were scanned by the end of its date, and those in earlier closings. It saves the rows that a preview would list, with their totals. There's one, of the right `kind` and in scan order, for each covered loan whose amounts differ from what it's been billed.
- Each loan that it covers has then been billed exactly its `charged` and `waived`, and no other bill has changed, nor any loan, scan, window or cap. A loan's `billed` is always the sum of its rows.
- No closing or row is ever changed or removed, and no closing gains a row.

**Scans**
- Each scan that's called `recorded` or `duplicate` is kept for good, under the kiosk whose key was sent. No scan is saved that wasn't in the batch.
- A scan changes nothing if its kiosk has already used its number. Any other is kept, unless it's invalid or over five minutes in the future.
- An outcome depends only on the batch, the clock and that kiosk's own scans. An invalid scan affects no other.

**Holds**
- A copy is out just when its last loan hasn't been returned.
- No hold is ready while one ahead of it waits, each ready hold has a free copy, and nobody waits while a copy is spare. A hold never changes its patron or goes back to waiting. A title's list deals the free copies to its holds in scan order.
- No loan takes a copy unless that leaves one for everybody who's ahead of the borrower. A loan that keeps to that is accepted just if its item and patron are known, it follows the item's last loan, and its return isn't in the future.
- Lending ends only the borrower's hold on that title, and only if it was placed by the time that the loan began. Canceling ends only the one that's named. Scans, new holds and changes to a copy end none.
- When a scan, a loan, a change to a copy, or a new or canceled hold makes a hold ready, a notice is queued for its patron in the same change. A notice is only done once the relay has taken its mail, or its hold has ended or has a newer notice.
- Reissuing a patron's notices queues one for each of their ready holds, and an older mail then can't mark those as `mailed`.

### Checked on every change
These aren't proved, but a change that breaks one is refused:
- A new hold goes to the back of its queue, which the proofs about queues rely on.
- Whatever the route, a hold only becomes ready while its patron has some notice waiting.
- When an address changes, the patron's ready holds stop counting as mailed, and the patron has a notice waiting.

### Only tested
- The proofs leave out what goes in: reading a request, passing in its values, the clock and the zone, saving terms and downtime as they were entered, checking a loan's dates, and deciding that a scan is invalid.
- They leave out what comes out: the JSON, the CSV, the log, which refusal is given and what a page lists. For sheets, that includes names, due dates and times, a day's period and order, and reading a closing's rows back. For holds, it includes the order of copies that were never lent, and the copy in the reply to a new hold.
- They don't show that a patron really gets mailed, since they leave out which hold a notice names, the address, the words, the retries and how `mailed` is shown. Mail has only been tried on fake relays.
- They leave out access: who may use each route, matching a token to its key, that a key is shown once, that a removed admin stays out, and that a kiosk or a stranger learns nothing from other replies.
- They leave out speed, and surviving crashes and a full disk.

The tests also run generated histories on both the server and a plain model, and compare their replies, fines, queues, mail, sheets and closings. To check everything, run `stet prove --thorough` and then `stet test --thorough --scripts`.
