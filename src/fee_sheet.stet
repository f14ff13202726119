// Today's fees as a spreadsheet. It has no ceilings, since it's likely to be passed on.
import csv
import server/backend
import server/http { Request, SignedIn }
import server/sheets
import server/verbs { Verbs }
import ./access { Payer }
import ./state { database, State }

pub fn add_route(edit router: backend.Router) {
  router.read("GET /fees.csv", (_caller: SignedIn<Text>, request: Request) => {
    database.read(request, db => sheets.download("fees.csv", sheet_of(db)))
  })
}

fn sheet_of(db: State) -> csv.Writer {
  var sheet = csv.Writer.for_people(',', [:words, :words])
  sheet.write_row(["Broadcaster", "Country", "Size", "Answer", "Fee (EUR)"])
  for row in rows_of(db) { sheet.write_row(row) }
  sheet
}

pub fn rows_of(db: State) -> List<List<Text>> { access.payers(db).map(payer => row_for(db, payer)) }

fn row_for(db: State, payer: Payer) -> List<Text> {
  listed = db.broadcasters.get(payer.id) else panic("only a listed broadcaster has a fee")
  answer = access.answer_of(db, payer.id)
  [listed.name, listed.country, listed.band.label, answer.label, "{payer.fee}"]
}
