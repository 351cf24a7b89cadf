// The export of one day's fines and waivers, for circulation staff.
import csv
import settings
import time
import zone { Zone }
import server/http { Request, Response }
import server/sheets
import server/verbs { Verbs }
import ./accounts { Clerk }
import ./loans
import ./state { database, State }

pub fn add_routes(edit router: http.Router<Text>) { router.read("GET /fines/:date", download) }

fn download(_: Clerk, request: Request, date: time.Date) -> Response {
  local = settings.Given<Zone>.get()
  database.read(
    request,
    state => sheets.download("fines-{date}.csv", sheet_for(state, date, local)),
  )
}

const columns: List<(Text, csv.ColumnFormat)> = [
  ("scanned_at", :general),
  ("kiosk", :codes),
  ("sequence", :codes),
  ("item", :codes),
  ("patron", :codes),
  ("patron_name", :words),
  ("due", :general),
  ("overdue_days", :general),
  ("waived_days", :general),
  ("charged", :general),
  ("waived", :general),
]

// Has a row for each overdue loan whose return was scanned on that date, in scan order.
fn sheet_for(state: State, date: time.Date, local: Zone) -> csv.Writer {
  var sheet = csv.Writer.for_people(',', columns.map(column => column.1))
  sheet.write_row(columns.map(column => column.0))

  var returns = state.loans.all_by(it => it.returned).from(local.start_of_day(date))
  if date.plus_days(1) is some(next) { returns = returns.before(local.start_of_day(next)) }
  for row in take returns {
    loan = row.value()
    stamp = loan.returned else panic("the index has only returned loans")
    fine = loans.fine_for(state, loan, local) else panic("a returned loan has a fine")
    if fine.overdue_days == 0 { continue }

    patron = state.patrons.get(loan.patron) else panic("a patron is never removed")
    sheet.write_row([
      local.format("%Y-%m-%d %H:%M:%S", stamp.scanned_at),
      stamp.kiosk,
      "{stamp.sequence}",
      row.key().0,
      loan.patron,
      patron.name,
      "{loan.due}",
      "{fine.overdue_days}",
      "{fine.waived_days}",
      "{fine.charged}",
      "{fine.waived}",
    ])
  }

  sheet
}
