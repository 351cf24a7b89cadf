# Library Book Drop Reconciler

An HTTP service for a library whose return kiosks keep working offline. Kiosks post their scans late, out of order and sometimes twice. The service sets fines and advances hold queues by when each book was scanned, waives the days that a kiosk was out of service, mails patrons when their holds are ready, and exports each day's fines and waivers. NOTES.md has the open questions and the finer rules.

## Running it
Build it with `stet build`, and then start it:

    ADMIN_NAME=admin ADMIN_PASSWORD='a long password' SMTP=log MAIL_FROM=library@example.com tmp/main

| Setting | |
|-|-|
| `ADMIN_NAME`, `ADMIN_PASSWORD` | The first account, which adds the rest of the staff and the kiosks |
| `TIME_ZONE` | The library's, such as `America/Chicago`. The default is UTC. Set it once, since past fines go by it too |
| `SMTP` | A mail relay with TLS, as `HOST:PORT`, or `log` to print mail while you try it out |
| `SMTP_LOGIN` | `user:password@HOST`, if the relay needs it |
| `MAIL_FROM` | The address that mail comes from |
| `HOST`, `PORT`, `HOSTS`, `DATA` | Where it listens (127.0.0.1:8080), the names that it answers to, and its folder (data/) |

In another shell, lend a book, put a patron in line for it, and return it four days late at a kiosk that was down for two of them:

```sh
call() { curl -s -X "$2" "127.0.0.1:8080$3" -H "Authorization: Bearer $1" ${4:+--json "$4"}; echo; }
field() { sed "s/.*\"$1\":\"\([^\"]*\)\".*/\1/"; }
staff=$(curl -s 127.0.0.1:8080/login --json '{"name":"admin","password":"a long password"}' | field token)

call $staff PUT /classes/book '{"daily_fine":0.25,"cap":10}'
call $staff PUT /titles/dune '{"name":"Dune"}'
call $staff PUT /items/31001 '{"title":"dune","class":"book"}'
call $staff PUT /patrons/ann '{"name":"Ann","email":"ann@example.com"}'
call $staff PUT /patrons/bo '{"name":"Bo","email":"bo@example.com"}'
call $staff POST /loans '{"item":"31001","patron":"ann","lent_at":"2026-12-01T10:00:00Z","due":"2026-12-10"}'
call $staff POST /titles/dune/holds '{"patron":"bo"}'

call $staff PUT /kiosks/north '{"name":"North door"}'
kiosk=$(call $staff POST /kiosks/north/key '{"password":"a long password"}' | field key)
call $staff POST /kiosks/north/downtime '{"from":"2026-12-10T18:00:00Z","until":"2026-12-13T09:00:00Z"}'
call $kiosk POST /scans '{"scans":[{"sequence":1,"item":"31001","scanned_at":"2026-12-14T08:00:00Z"}]}'

call $staff GET /fines/2026-12-14   # 0.50 charged and 0.50 waived
call $staff GET /titles/dune/holds  # Bo's hold is ready
```

## Routes
Bodies are JSON, and times are RFC 3339. Send a login's `token` or a kiosk's `key` as a bearer token. A write that repeats an `idempotency-key` header is done once. A list that's marked *paged* is newest first, takes `?limit=` and `?from=`, and returns `items` and `next`.

| Who | Route | |
|-|-|-|
| Anyone | `POST /login`, `GET /healthz` | `name`, `password` |
| A kiosk | `POST /scans` | `scans`: up to 1,000 of `sequence`, `item`, `scanned_at` |
| Staff | `PUT`, `GET /classes/:id` | `daily_fine`, `cap` |
| | `PUT`, `GET /titles/:id` | `name` |
| | `PUT`, `GET /items/:barcode` | `title`, `class` |
| | `PUT`, `GET /patrons/:id` | `name`, `email` |
| | `POST /loans` | `item`, `patron`, `due` (a date), and `lent_at` if it isn't now |
| | `GET /items/:barcode/loans`, `GET /patrons/:id/loans` | Loans with their returns and fines, paged |
| | `POST`, `GET /titles/:id/holds` | `patron`. The list is the queue, and shows each ready hold's `copy` and whether it was `mailed` |
| | `DELETE /titles/:id/holds/:patron` | Cancels a hold. Lending the title to the patron collects it |
| | `POST`, `GET /kiosks/:id/downtime` | `from`, `until`. Paged |
| | `DELETE /kiosks/:id/downtime/:window` | Removes a window that was a mistake |
| | `GET /kiosks`, `GET /kiosks/:id/scans` | The kiosks, and one's scans by sequence number, paged |
| | `GET /fines/:date` | A CSV of the overdue loans that were returned that day |
| | `POST /password`, `POST /logout` | `old_password`, `password` |
| The admin | `POST`, `GET /staff`, `DELETE /staff/:id` | `name`, `password` |
| | `PUT /kiosks/:id` | `name` |
| | `POST`, `DELETE /kiosks/:id/key` | `password`. A new key is shown once, and ends the old one |

The reply to a batch gives each scan's `outcome`. A kiosk can drop those that are `recorded` or `duplicate`. The others weren't kept, and need someone to look at the kiosk: a `conflict` reuses the number of a different scan, and `in_future` is over five minutes ahead of the server's clock. A malformed batch gets 400, and none of it is kept.

## How far it's checked
**Proved,** taking the store's word for what its tables do:
- After any requests, a loan's return is the first scan of its item between that loan and the next, by scan time, kiosk id and sequence number. So the same loans and scans give the same returns, in whatever order they arrived.
- A scan whose kiosk and sequence number have been seen changes nothing. Any other is kept, unless it's from the future, and a kept scan is never replaced or removed. Reading the scans out of a batch, and telling the kiosk by its key, are only tested.
- Given a loan's overdue days and its kiosk's windows, just the days that downtime covers are waived, once each. The fine is the daily fine for the rest, up to the cap, and is never negative. Finding those days and windows is only tested.
- A loan's patron, due date, daily fine and cap never change, and a ready hold never goes back to waiting.
- The sort that orders returned copies for a queue goes by scan time, kiosk id and sequence number. Finding the copies and pairing them with holds is only tested.

**Checked on every change,** which is refused if it's false: the holds at the front of a queue are ready, one for each copy that isn't out.

**Only tested:** who may borrow a copy that others are waiting for, mail, the sheet, time zones, who may use each route, and surviving crashes and a full disk. Fines and queues are also compared with a plain model, on generated histories.

All of the data is held in memory. With 10,000 items, patrons, loans and holds, the server took 45 MB. A full batch took 0.15 s, and a sheet of 10,000 fines took 1.3 s.
