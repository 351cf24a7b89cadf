// What a day's sheet and a closing's have in common. Closings are written out again for each
// download, so a change to the columns or the cells would change past closings' sheets too.
import csv
import zone { Zone }
import ./fines { Fine }
import ./state { Line, Loan, State }

// A column's name, and how its cells are kept safe from a spreadsheet.
pub type Column = (Text, csv.ColumnFormat)

pub const columns: List<Column> = [
  ("scanned_at", :general),
  ("kiosk", :codes),
  ("sequence", :codes),
  ("item", :codes),
  ("patron", :codes),
  ("patron_name", :words),
  ("due", :general),
  ("overdue_days", :general),
  ("waived_days", :general),
  ("charged", :general),
  ("waived", :general),
]

// Returns a sheet that has only its heading.
pub fn with_heading(heading: [Column]) -> csv.Writer {
  var sheet = csv.Writer.for_people(',', heading.map(column => column.1))
  sheet.write_row(heading.map(column => column.0))
  sheet
}

pub fn local_time(moment: Moment, local: Zone) -> Text { local.format("%Y-%m-%d %H:%M:%S", moment) }

pub fn line_for(state: State, item: Text, loan: Loan, fine: Fine, local: Zone) -> Line {
  returned = loan.returned else panic("only a returned loan has a fine")
  patron = state.patrons.get(loan.patron) else panic("a patron is never removed")
  Line {
    scanned_at: local_time(returned.scanned_at, local),
    returned,
    item,
    patron: loan.patron,
    patron_name: patron.name,
    due: loan.due(),
    fine,
  }
}

// Returns a cell for each of the `columns`.
pub fn cells_of(line: Line) -> List<Text> {
  [
    line.scanned_at,
    line.returned.kiosk,
    "{line.returned.sequence}",
    line.item,
    line.patron,
    line.patron_name,
    "{line.due}",
    "{line.fine.overdue_days}",
    "{line.fine.waived_days}",
    "{line.fine.charged}",
    "{line.fine.waived}",
  ]
}
