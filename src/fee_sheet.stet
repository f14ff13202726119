// Today's fees and invoices as a spreadsheet. An invoice can give a ceiling and a grant away, so
// the sheet is made from the line-up's rows, as whoever downloads it may see them.
import csv
import server/backend { User }
import server/http { Request }
import server/sheets
import server/verbs { Verbs }
import ./access
import ./lineup { Row }
import ./state { database, State }

pub fn add_route(edit router: backend.Router) {
  router.read("GET /fees.csv", (user: User, request: Request) => {
    database.read(request, db => sheets.download("fees.csv", sheet_of(db, user)))
  })
}

fn sheet_of(db: State, user: User) -> csv.Writer {
  var sheet = csv.Writer.for_people(',', [:words, :words])
  sheet.write_row([
    "Broadcaster",
    "Country",
    "Size",
    "Answer",
    "Fee (EUR)",
    "Invoice (EUR)",
    "From the fund (EUR)",
  ])
  for row in rows_of(db, user) { sheet.write_row(row) }
  sheet
}

pub fn rows_of(db: State, user: User) -> List<List<Text>> {
  rows = remaining(db, user)
  if rows.is_empty() { return [] }
  rows.map(cells_of) + [totals_of(rows)]
}

fn remaining(db: State, user: User) -> List<Row> {
  payers = access.payers(db)
  payers.map(payer => lineup.row_for(db, user, payers, payer.id)) catch _ {
    panic("only a listed broadcaster has a fee")
  }
}

fn cells_of(row: Row) -> List<Text> {
  [
    row.name, row.country, row.band.label, row.answer.label,
    cell(row.fee), cell(row.pays_itself), cell(row.fund_pays),
  ]
}

// These add up only what's shown. The whole contest's would tell a liaison what the fund pays.
fn totals_of(rows: [Row]) -> List<Text> {
  fees = rows.sum(row => row.fee else 0)
  invoices = rows.sum(row => row.pays_itself else 0)
  from_fund = rows.sum(row => row.fund_pays else 0)
  ["Total", "", "", "", cell(fees), cell(invoices), cell(from_fund)]
}

// A confidential amount is left empty, since 0 would be a wrong answer.
fn cell(amount: Int?) -> Text {
  if amount is some(euros) { "{euros}" } else { "" }
}
