// Today's fees and invoices as a spreadsheet. An invoice can give a ceiling and a grant away, so
// the sheet is made from the line-up's rows, as whoever downloads it may see them.
import csv
import server/backend { User }
import server/http { Request }
import server/sheets
import server/verbs { Verbs }
import ./access
import ./lineup { Row }
import ./state { database, State }

pub fn add_route(edit router: backend.Router) {
  router.read("GET /fees.csv", (user: User, request: Request) => {
    database.read(request, db => sheets.download("fees.csv", sheet_of(db, user)))
  })
}

fn sheet_of(db: State, user: User) -> csv.Writer {
  var sheet = csv.Writer.for_people(',', [:words, :words])
  sheet.write_row([
    "Broadcaster",
    "Country",
    "Size",
    "Answer",
    "Fee (EUR)",
    "Invoice (EUR)",
    "From the fund (EUR)",
  ])
  for line in lines_for(remaining(db, user)) { sheet.write_row(line) }
  sheet
}

pub fn remaining(db: State, user: User) -> List<Row> {
  // Each broadcaster that remains is here, with the row that its screen shows this user.
  claim result.size == access.payers(db).size
  claim every i, payer in access.payers(db) {
    result[i] == lineup.row_for(db, user, access.payers(db), payer.id)
  }

  claim result.is_empty() or result.sum(row => row.fee else 0) == db.terms.cost

  // Nobody is billed for more than they agreed to, and no other liaison learns their bill.
  claim every row in result {
    if access.is_trusted(db, user, row.id) {
      lineup.is_fully_paid(db, row)
    } else {
      row.pays_itself is none and row.fund_pays is none
    }
  }

  payers = access.payers(db)
  rows = payers.map(payer => lineup.row_for(db, user, payers, payer.id)) catch _ {
    panic("only a listed broadcaster has a fee")
  }

  prove rows.map(row => row.fee else 0) == payers.map(payer => payer.fee)
  rows
}

// Everything below the headings.
pub fn lines_for(rows: [Row]) -> List<List<Text>> {
  claim result.size == if rows.is_empty() { 0 } else { rows.size + 1 }
  claim every i, row in rows { reads_as(result[i], row) }

  // Each total is the sum of the amounts above it.
  claim if result.last() is some(totals) {
    every column in fee_column..=fund_column {
      totals[column].to_int() == amounts_in(result[..rows.size], column).sum()
    }
  }

  if rows.is_empty() { return [] }
  spec above = rows.map(cells_of)
  prove amounts_in(above, fee_column) == rows.map(row => row.fee else 0)
  prove amounts_in(above, invoice_column) == rows.map(row => row.pays_itself else 0)
  prove amounts_in(above, fund_column) == rows.map(row => row.fund_pays else 0)
  lines = rows.map(cells_of) + [totals_of(rows)]
  prove lines[..rows.size] == above
  lines
}

fn cells_of(row: Row) -> List<Text> {
  [
    row.name, row.country, row.band.label, row.answer.label,
    cell(row.fee), cell(row.pays_itself), cell(row.fund_pays),
  ]
}

// These add up only what's shown. The whole contest's would tell a liaison what the fund pays.
fn totals_of(rows: [Row]) -> List<Text> {
  fees = rows.sum(row => row.fee else 0)
  invoices = rows.sum(row => row.pays_itself else 0)
  from_fund = rows.sum(row => row.fund_pays else 0)
  ["Total", "", "", "", cell(fees), cell(invoices), cell(from_fund)]
}

// A confidential amount is left empty, since 0 would be a wrong answer.
fn cell(amount: Int?) -> Text {
  if amount is some(euros) { "{euros}" } else { "" }
}

// ## For the claims, which read the amounts back from the cells

const fee_column = 4
const invoice_column = 5
const fund_column = 6

spec fn reads_as(cells: [Text], row: Row) -> Bool {
  cells.size == 7
    and (cells[0], cells[1]) == (row.name, row.country)
    and cells[fee_column].to_int() == row.fee
    and cells[invoice_column].to_int() == row.pays_itself
    and cells[fund_column].to_int() == row.fund_pays
}

spec fn amounts_in(lines: [List<Text>], column: Int) -> [Int] {
  lines.map(cells => cells[column].to_int() else 0)
}
