// What scenes ask of the server. A function whose name ends in "ing" only returns a call, which a
// client then sends.
import calls { Edit }
import server/scenarios { TestClient }
import ../../share/broadcaster { Band, Broadcaster }
import ../../share/position { Answer, Position }
import ../../share/terms { Euros }
import ../answers
import ../broadcasters
import ../fund { Grants }
import ../lineup { Row }
import ../support { Money }
import ../what_if { Raise }

// ## The list

pub fn adding(
  name: Str,
  country: Str = "Norway",
  band: Band = :small,
  liaison_id: Text? = none,
) -> calls.ExportCall<Text> {
  Server.broadcasters.add(Broadcaster { name, country, band, liaison_id })
}

pub fn hand_over(producer: TestClient, id: Str, liaison_id: Str) {
  details = producer.send(Server.answers.dossier(id)).details
  handover = Edit.of(details, Broadcaster { ..details, liaison_id })
  _ = producer.send(Server.broadcasters.update(id, handover))
}

// ## Answers

pub fn positions(client: TestClient, id: Str) -> List<Position> {
  history = client.send(Server.answers.dossier(id)).history else panic("it's hidden")
  history.map(recorded => recorded.position)
}

// Returns the call that an up-to-date page would make.
pub fn recording(
  liaison: TestClient,
  id: Str,
  answer: Answer,
  ceiling: Euros?,
  note: Str = "",
) -> calls.ExportCall<Position> {
  saved = positions(liaison, id).first() else Position {}
  Server.answers.record(id, Edit.of(saved, Position { answer, ceiling, note }))
}

// ## Fees

// Lists one figure for each broadcaster that has it, as in "Aurora 5, Delta 3".
pub fn figures(client: TestClient, figure: fn(Row) -> Int?) -> Text {
  rows = client.send(Server.lineup.current()).rows
  rows.filter_map(row => figure(row).map(amount => "{row.name} {amount}")).join(", ")
}

// The lines of this person's download, below its headings.
pub fn sheet(client: TestClient) -> List<Text> {
  lines = client.get("/fees.csv").body.lines()
  expect lines[0] == "Broadcaster,Country,Size,Answer,Fee (EUR),Invoice (EUR),From the fund (EUR)"
  lines[1..].map(line => Text(line))
}

// ## The fund

// These two return the call that a screen would make, if it showed the amount as `was`.
pub fn resizing(was: Euros, now: Euros) -> calls.ExportCall<Money> {
  Server.support.set_size(Edit.of(Money { amount: was }, Money { amount: now }))
}

pub fn granting(id: Str, was: Euros, now: Euros) -> calls.ExportCall<Money> {
  Server.support.set_grant(id, Edit.of(Money { amount: was }, Money { amount: now }))
}

pub fn totals(producer: TestClient) -> Text {
  shown = producer.send(Server.support.overview())
  "{shown.size}: {shown.promised} promised, {shown.free} free, pays {shown.paid}"
}

pub fn as_grants(raises: [Raise]) -> Grants { Map.of(raises, raise => (raise.id, raise.grant)) }
