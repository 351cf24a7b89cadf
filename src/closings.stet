// Closing the books: fixed sheets that say what's still to be billed or refunded.
import csv
import error
import json { Json }
import settings
import time
import zone { Zone }
import server/http { Request, Response }
import server/sheets
import server/verbs { Verbs }
import ./accounts { Clerk }
import ./daily_sheet { end_of, line_for, local_time }
import ./fines { Amounts, Money }
import ./loans { fine_for }
import ./paging { Page, Wanted }
import ./state { Closing, ClosingRow, database, Loan, LoanKey, RowKind, State }

pub fn add_routes(edit router: http.Router<Text>) {
  // A closing goes through every loan, which can take more than the second that a change gets.
  router.with(http.Options { cpu: 30s }, group => group.write("POST /closings", add_closing))
  router.read("GET /closings", list_closings)
  router.read("GET /closings/:date", download)
  router.read("GET /closings/:date/preview", preview)
}

// When the last closing's date ended, and when the next one's does.
data Period { from: Moment?, until: Moment }

// Fails unless the books can be closed through that date.
fn next_period(state: State, through: time.Date, now: Moment, local: Zone) -> Period {
  var from: Moment? = none
  if state.last_closing() is some(last) {
    if through <= last {
      fail error.conflict("the books are closed through that date", code: "already_closed")
    }

    from = end_of(last, local)
  }

  if end_of(through, local) is some(until) and until <= now { return Period { from, until } }
  fail error.conflict("that date hasn't ended", code: "not_over")
}

// Returns none if the closing doesn't cover the loan, or the loan has been billed what it should.
fn row_for(state: State, key: LoanKey, loan: Loan, period: Period, local: Zone) -> ClosingRow? {
  stamp = try loan.returned
  billed = state.billed.get(key)
  if billed is none and period.until <= stamp.scanned_at { return none }

  fine = fine_for(state, key.0, loan, local) else panic("a returned loan has a fine")
  so_far = billed else Amounts {}
  change = Amounts { charged: fine.charged - so_far.charged, waived: fine.waived - so_far.waived }
  if change == Amounts {} { return none }

  kind: RowKind = if billed is not none {
    :correction
  } else if period.from is some(from) and stamp.scanned_at < from {
    :late
  } else {
    :new
  }

  line = line_for(state, key.0, loan, fine, local)
  ClosingRow { loan: key, kind, line, lent_at: local_time(key.1, local), change }
}

// Returns the rows that closing through that date would have, in scan order. It works out every
// fine again, since a scan, a window or the time zone may have changed any of them.
fn draft(state: State, through: time.Date, now: Moment, local: Zone) -> List<ClosingRow> {
  period = next_period(state, through, now, local)
  var rows = List<ClosingRow>()
  for (key, loan) in state.loans.all().to_list() {
    if row_for(state, key, loan, period, local) is some(row) { rows.push(row) }
  }

  rows.sort_with((a, b) => a.line.returned < b.line.returned)
  rows
}

fn close(edit state: State, through: time.Date, now: Moment, local: Zone) -> Closing {
  rows = draft(state, through, now, local)
  var total = Amounts {}
  for place, row in rows {
    state.closing_rows.insert((through, place), row)
    state.billed.put(row.loan, (state.billed.get(row.loan) else Amounts {}).plus(row.change))
    total = total.plus(row.change)
  }

  closing = Closing { closed_at: now, rows: rows.size, change: total }
  state.closings.insert(through, closing)
  closing
}

data NewClosing is Json { through: time.Date }

data ClosingView is Json {
  through: time.Date,
  closed_at: Moment,
  rows: Int,
  charged_change: Money,
  waived_change: Money,
}

fn view(through: time.Date, closing: Closing) -> ClosingView {
  ClosingView {
    through,
    closed_at: closing.closed_at,
    rows: closing.rows,
    charged_change: closing.change.charged,
    waived_change: closing.change.waived,
  }
}

// It's all one change, so nothing can alter a fine between working it out and billing it.
fn add_closing(clerk: Clerk, request: Request, new: NewClosing) -> Response {
  local = settings.Given<Zone>.get()
  database.write(request, clerk, (state, tx) => {
    http.json_of(201, view(new.through, close(edit state, new.through, tx.now, local)))
  })
}

fn list_closings(_: Clerk, request: Request, wanted: Wanted) -> Page<ClosingView> {
  database.read(request, state => {
    closings = state.closings.all().reversed()
    Page(closings.page(wanted.from, wanted.limit, (through, closing) => view(through, closing)))
  })
}

fn sheet_of(rows: [ClosingRow]) -> csv.Writer {
  var columns: List<(Text, csv.ColumnFormat)> = [("kind", :general)]
  columns.extend(daily_sheet.columns)
  for name in ["lent_at", "charged_change", "waived_change"] { columns.push((name, :general)) }

  var sheet = csv.Writer.for_people(',', columns.map(column => column.1))
  sheet.write_row(columns.map(column => column.0))
  for row in rows {
    var cells: List<Text> = [row.kind.name]
    cells += row.line.cells()
    cells += [row.lent_at, "{row.change.charged}", "{row.change.waived}"]
    sheet.write_row(cells)
  }

  sheet
}

fn download(_: Clerk, request: Request, date: time.Date) -> Response {
  database.read(request, state => {
    _ = error.found(state.closings.get(date))
    sheets.download("closing-{date}.csv", sheet_of(state.closing_rows.all().under(date).values()))
  })
}

fn preview(_: Clerk, request: Request, date: time.Date) -> Response {
  (local, now) = (settings.Given<Zone>.get(), Clock.now())
  database.read(
    request,
    state => sheets.download("preview-{date}.csv", sheet_of(draft(state, date, now, local))),
  )
}
