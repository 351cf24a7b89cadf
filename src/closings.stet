// Closing the books: fixed sheets that say what's still to be billed or refunded.
import csv
import error
import json { Json }
import settings
import system
import time
import zone { Zone }
import server/http { Request, Response }
import server/sheets
import server/verbs { Verbs }
import ./accounts { Clerk }
import ./fine_sheets { cells_of, Column, line_for, local_time }
import ./fines { Amounts, Fine, Money }
import ./loans { fine_for }
import ./paging { Page, Wanted }
import ./stamps { comes_before }
import ./state { Closing, ClosingRow, database, Loan, LoanKey, RowKey, RowKind, State }
import ./time_zone { end_of }

pub fn add_routes(edit router: http.Router<Text>) {
  router.read("GET /closings", list_closings)

  // A closing goes through every loan at once, which can take more than a request usually gets.
  router.with(http.Options { cpu: 30s, memory: system.no_limit }, group => {
    group.write("POST /closings", add_closing)
    group.read("GET /closings/:date", download)
    group.read("GET /closings/:date/preview", preview)
  })
}

// This goes by the library's clocks.
spec fn is_on_or_before(moment: Moment, date: time.Date, local: Zone) -> Bool {
  date.plus_days(1) is not some(next) or moment < local.start_of_day(next)
}

spec fn is_closed(state: State, moment: Moment, local: Zone) -> Bool {
  state.last_closing() is some(last) and is_on_or_before(moment, last, local)
}

spec fn can_close(state: State, through: time.Date, now: Moment, local: Zone) -> Bool {
  (state.last_closing() is not some(last) or last < through)
    and not is_on_or_before(now, through, local)
}

spec fn is_covered(state: State, key: LoanKey, through: time.Date, local: Zone) -> Bool {
  state.loans.row(key)?.returned is some(stamp)
    and (is_on_or_before(stamp.scanned_at, through, local) or state.billed.row(key) is not none)
}

// Whether a loan's bill, once a change is added to it, is just its fine.
spec fn settles(state: State, key: LoanKey, change: Amounts, fine: Fine) -> Bool {
  (state.billed.row(key)?.charged else 0) + change.charged == fine.charged
    and (state.billed.row(key)?.waived else 0) + change.waived == fine.waived
}

// Whether a row is for a covered loan, is of the right kind, and bills the rest of its line's fine.
spec fn is_due(state: State, row: ClosingRow, through: time.Date, local: Zone) -> Bool {
  is_covered(state, row.loan, through, local)
    and state.loans.row(row.loan)?.returned == row.line.returned
    and state.loans.row(row.loan)?.patron == row.line.patron
    and row.line.item == row.loan.0
    and settles(state, row.loan, row.change, row.line.fine)
    and row.change != Amounts {}
    and (row.kind is :correction) == (state.billed.row(row.loan) is not none)
    and (row.kind is :correction
      or (row.kind is :late) == is_closed(state, row.line.returned.scanned_at, local))
}

// When the last closing's date ended, and when the next one's does.
data Period { from: Moment?, until: Moment }

spec fn Period.is_next(self, state: State, through: time.Date, local: Zone) -> Bool {
  every moment: Moment {
    (moment < @until) == is_on_or_before(moment, through, local)
      and (@from is some(from) and moment < from) == is_closed(state, moment, local)
  }
}

// Fails unless the books can be closed through that date.
fn next_period(state: State, through: time.Date, now: Moment, local: Zone) -> Period {
  claim succeeds == can_close(state, through, now, local)
  claim if succeeds { result.is_next(state, through, local) }

  var from: Moment? = none
  if state.last_closing() is some(last) {
    if through <= last {
      fail error.conflict("the books are closed through that date", code: "already_closed")
    }

    from = end_of(last, local)
  }

  if end_of(through, local) is some(until) and until <= now { return Period { from, until } }
  fail error.conflict("that date hasn't ended", code: "not_over")
}

// Returns none if the closing doesn't cover the loan, or the loan has been billed what it should.
fn row_for(state: State, key: LoanKey, loan: Loan, period: Period, local: Zone) -> ClosingRow? {
  stamp = try loan.returned
  billed = state.billed.get(key)
  if billed is none and period.until <= stamp.scanned_at { return none }

  fine = fine_for(state, key.0, loan, local) else panic("a returned loan has a fine")
  so_far = billed else Amounts {}
  change = Amounts { charged: fine.charged - so_far.charged, waived: fine.waived - so_far.waived }
  if change == Amounts {} { return none }

  kind: RowKind = if billed is not none {
    :correction
  } else if period.from is some(from) and stamp.scanned_at < from {
    :late
  } else {
    :new
  }

  line = line_for(state, key.0, loan, fine, local)
  ClosingRow { loan: key, kind, line, lent_at: local_time(key.1, local), change }
}

// Returns the rows that closing through that date would have, in scan order. It works out every
// fine again, since a scan, a window or the time zone may have changed any of them.
fn draft(state: State, through: time.Date, now: Moment, local: Zone) -> List<ClosingRow> {
  claim succeeds == can_close(state, through, now, local)
  claim if succeeds {
    every row in result { is_due(state, row, through, local) }
  }

  claim if succeeds {
    every row in result {
      if state.loans.row(row.loan) is some(loan)
          and fine_for(state, row.loan.0, loan, local) returns fine {
        fine == row.line.fine
      }
    }
  }

  // No loan comes twice, and one that's covered is only left out if it's been billed its fine.
  claim if succeeds { result.all_distinct(row => row.loan) }
  claim if succeeds {
    every key: LoanKey {
      if is_covered(state, key, through, local)
          and state.loans.row(key) is some(loan)
          and fine_for(state, key.0, loan, local) returns some(fine) {
        settles(state, key, Amounts {}, fine) or any row in result { row.loan == key }
      }
    }
  }

  claim if succeeds {
    every i in 0..result.size, j in i..result.size {
      not comes_before(result[j].line.returned, result[i].line.returned)
    }
  }

  period = next_period(state, through, now, local)
  var rows = List<ClosingRow>()
  loans = state.loans.all().to_list()
  for done, (key, loan) in loans {
    invariant every row in rows { is_due(state, row, through, local) }
    invariant every row in rows {
      if state.loans.row(row.loan) is some(it)
          and fine_for(state, row.loan.0, it, local) returns fine {
        fine == row.line.fine
      }
    }

    invariant rows.all_distinct(row => row.loan)
    invariant every row in rows, i in done..loans.size { row.loan < loans[i].0 }
    invariant every (seen_key, seen) in loans[..done] {
      if is_covered(state, seen_key, through, local)
          and fine_for(state, seen_key.0, seen, local) returns some(fine) {
        settles(state, seen_key, Amounts {}, fine) or any row in rows { row.loan == seen_key }
      }
    }

    if row_for(state, key, loan, period, local) is some(row) { rows.push(row) }
  }

  rows.sort_with((a, b) => a.line.returned < b.line.returned)
  rows
}

fn close(edit state: State, through: time.Date, now: Moment, local: Zone) -> Closing {
  claim succeeds == can_close(old state, through, now, local)
  claim identical(state, State {
    ..old state,
    closings: state.closings,
    closing_rows: state.closing_rows,
    billed: state.billed,
  })

  claim if (old state).has_right_bills() { state.has_right_bills() }

  // It saves just the draft's rows, which are what a preview shows, and their totals.
  claim if succeeds and draft(old state, through, now, local) returns rows {
    state.closings.row(through) == result
      and result.closed_at == now
      and result.rows == rows.size
      and result.change.charged == rows.sum(row => row.change.charged)
      and result.change.waived == rows.sum(row => row.change.waived)
      and every key: RowKey {
        state.closing_rows.row(key)
          == if key.0 == through and 0 <= key.1 < rows.size {
            rows[key.1]
          } else {
            (old state).closing_rows.row(key)
          }
      }
  }

  // Each loan that it covers has now been billed just its fine, and no other is billed at all.
  claim if succeeds {
    every key: LoanKey {
      if is_covered(old state, key, through, local)
          and state.loans.row(key) is some(loan)
          and fine_for(old state, key.0, loan, local) returns some(fine) {
        settles(state, key, Amounts {}, fine)
      }
    }
  }

  claim if succeeds {
    every key: LoanKey {
      if not is_covered(old state, key, through, local) {
        state.billed.row(key) == (old state).billed.row(key)
      }
    }
  }

  rows = draft(state, through, now, local)
  var total = Amounts {}
  spec at_first = state
  for place, row in rows {
    invariant if at_first.has_right_bills() { state.has_right_bills() }
    invariant total.charged == rows[..place].sum(it => it.change.charged)
    invariant total.waived == rows[..place].sum(it => it.change.waived)
    invariant every key: RowKey {
      state.closing_rows.row(key)
        == if key.0 == through and 0 <= key.1 < place {
          rows[key.1]
        } else {
          at_first.closing_rows.row(key)
        }
    }

    invariant every i in 0..place { at_first.closing_rows.row((through, i)) is none }
    invariant every i in 0..place { settles(state, rows[i].loan, Amounts {}, rows[i].line.fine) }
    invariant every key: LoanKey {
      state.billed.row(key) == at_first.billed.row(key) or any i in 0..place { rows[i].loan == key }
    }

    state.closing_rows.insert((through, place), row)
    state.billed.put(row.loan, (state.billed.get(row.loan) else Amounts {}).plus(row.change))
    total = total.plus(row.change)
  }

  closing = Closing { closed_at: now, rows: rows.size, change: total }
  state.closings.insert(through, closing)
  closing
}

data NewClosing is Json { through: time.Date }

data ClosingView is Json {
  through: time.Date,
  closed_at: Moment,
  rows: Int,
  charged_change: Money,
  waived_change: Money,
}

fn view(through: time.Date, closing: Closing) -> ClosingView {
  ClosingView {
    through,
    closed_at: closing.closed_at,
    rows: closing.rows,
    charged_change: closing.change.charged,
    waived_change: closing.change.waived,
  }
}

// It's all one change, so nothing can alter a fine between working it out and billing it.
fn add_closing(clerk: Clerk, request: Request, new: NewClosing) -> Response {
  local = settings.Given<Zone>.get()
  database.write(request, clerk, (state, tx) => {
    http.json_of(201, view(new.through, close(edit state, new.through, tx.now, local)))
  })
}

fn list_closings(_: Clerk, request: Request, wanted: Wanted) -> Page<ClosingView> {
  database.read(request, state => {
    closings = state.closings.all().reversed()
    Page(closings.page(wanted.from, wanted.limit, (through, closing) => view(through, closing)))
  })
}

fn sheet_of(rows: [ClosingRow]) -> csv.Writer {
  var columns: List<Column> = [("kind", :general)]
  columns.extend(fine_sheets.columns)
  for name in ["lent_at", "charged_change", "waived_change"] { columns.push((name, :general)) }

  var sheet = fine_sheets.with_heading(columns)
  for row in rows {
    var cells: List<Text> = [row.kind.name]
    cells += cells_of(row.line)
    cells += [row.lent_at, "{row.change.charged}", "{row.change.waived}"]
    sheet.write_row(cells)
  }

  sheet
}

fn download(_: Clerk, request: Request, date: time.Date) -> Response {
  database.read(request, state => {
    _ = error.found(state.closings.get(date))
    sheets.download("closing-{date}.csv", sheet_of(state.closing_rows.all().under(date).values()))
  })
}

fn preview(_: Clerk, request: Request, date: time.Date) -> Response {
  (local, now) = (settings.Given<Zone>.get(), Clock.now())
  database.read(
    request,
    state => sheets.download("preview-{date}.csv", sheet_of(draft(state, date, now, local))),
  )
}
