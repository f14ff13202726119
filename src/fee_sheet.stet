// Today's fees as a spreadsheet. It has no ceilings, since it's likely to be passed on.
import csv
import server/backend
import server/http { Request, SignedIn }
import server/sheets
import server/verbs { Verbs }
import ./access { Payer }
import ./state { database, State }

pub fn add_route(edit router: backend.Router) {
  router.read("GET /fees.csv", (_caller: SignedIn<Text>, request: Request) => {
    database.read(request, db => sheets.download("fees.csv", sheet_of(db)))
  })
}

fn sheet_of(db: State) -> csv.Writer {
  var sheet = csv.Writer.for_people(',', [:words, :words])
  sheet.write_row(["Broadcaster", "Country", "Size", "Answer", "Fee (EUR)"])
  for payer in access.payers(db) {
    Payer { id, fee, .. } = payer
    listed = db.broadcasters.get(id) else panic("only a listed broadcaster has a fee")
    answer = access.answer_of(db, id)
    sheet.write_row([listed.name, listed.country, listed.band.label, answer.label, "{fee}"])
  }

  sheet
}
