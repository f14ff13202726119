// Today's fees and invoices as a spreadsheet. An invoice can give a ceiling and a grant away, so
// the sheet is made from the line-up's rows, as whoever downloads it may see them.
import csv
import server/backend { User }
import server/http { Request }
import server/sheets
import server/verbs { Verbs }
import ./access
import ./lineup { Row }
import ./state { database, State }

pub fn add_route(edit router: backend.Router) {
  router.read("GET /fees.csv", (user: User, request: Request) => {
    database.read(request, db => sheets.download("fees.csv", sheet_of(db, user)))
  })
}

fn sheet_of(db: State, user: User) -> csv.Writer {
  var sheet = csv.Writer.for_people(',', [:words, :words])
  sheet.write_row([
    "Broadcaster",
    "Country",
    "Size",
    "Answer",
    "Fee (EUR)",
    "Invoice (EUR)",
    "From the fund (EUR)",
  ])
  for row in rows_of(db, user) { sheet.write_row(row) }
  sheet
}

pub fn rows_of(db: State, user: User) -> List<List<Text>> { remaining(db, user).map(cells_of) }

fn remaining(db: State, user: User) -> List<Row> {
  payers = access.payers(db)
  payers.map(payer => lineup.row_for(db, user, payers, payer.id)) catch _ {
    panic("only a listed broadcaster has a fee")
  }
}

fn cells_of(row: Row) -> List<Text> {
  [
    row.name, row.country, row.band.label, row.answer.label,
    cell(row.fee), cell(row.pays_itself), cell(row.fund_pays),
  ]
}

// A confidential amount is left empty, since 0 would be a wrong answer.
fn cell(amount: Int?) -> Text {
  if amount is some(euros) { "{euros}" } else { "" }
}
