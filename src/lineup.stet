// The list of invited broadcasters, as one member of the team may see it.
import server/backend { User }
import ../share/broadcaster { Band }
import ./state { State }

pub data Row { key id: Text, name: Text, country: Text, band: Band }
pub data Lineup { rows: List<Row> }

export query current(_user: User, db: State) -> Lineup {
  rows = db.broadcasters.all()
    .to_list()
    .map(((id, saved)) => Row { id, name: saved.name, country: saved.country, band: saved.band })
  Lineup { rows }
}
