// One broadcaster's file, and how its liaison records what it has said.
import calls { Edit }
import server/backend { Tx, User }
import server/members { Members }
import server/private_rows { Private }
import server/saved_state { Database }
import ../share/broadcaster { Broadcaster }
import ../share/position { max_answers, Position }
import ./access { Recorded }
import ./lineup { Row }
import ./roles
import ./state { database, Entry, State }
import ./facts

// `history` has the newest answer first. It's none for someone who may not see it.
pub data Dossier { row: Row, details: Broadcaster, history: List<Recorded>? }

// The authors' addresses are with the accounts, which a query that takes `db` can't read.
// A proof can't see which contest `database.read` would pass on, so this asks for it directly.
export query dossier(user: User, id: Text) -> Dossier {
  // It sends just what `dossier_for` makes of the saved contest and accounts, or else its refusal.
  claim any Database<State>.state(_) returned db {
    any Database<State>.members(_) returned team {
      if dossier_for(user, db, team, id) fails refusal {
        fails calls.CallError(sent) and identical(sent, refusal)
      } else {
        succeeds and identical(result, dossier_for(user, db, team, id))
      }
    }
  }

  dossier_for(user, database.state(), database.members(), id)
}

pub fn dossier_for(user: User, db: State, team: Members, id: Str) -> Dossier {
  claim if succeeds {
    (result.history is not none) == access.is_trusted(db, user, id)
  }

  // A producer gets every answer, with the address of the account that recorded it.
  spec newest_first = facts.entries(db, id).reversed()
  claim if succeeds and roles.is_producer(user.role) and result.history is some(history) {
    history.size == newest_first.size and every i, (_, entry) in newest_first {
      history[i].author_email == team.get(entry.author_id)?.name
        and history[i].position == facts.position_in(entry)
    }
  }

  // Anyone on the team can open any listed broadcaster, and gets the line-up's row for it. The
  // claims of `row_for` say who gets its ceiling, its grant and what follows from them.
  claim succeeds == (db.broadcasters.row(id) is not none)
  claim if succeeds {
    result.row == lineup.row_for(db, user, access.payers(db), id)
  }

  row = lineup.row_for(db, user, access.payers(db), id)
  Dossier { row, details: access.listed(db, id), history: access.history_of(db, team, user, id) }
}

// allow(mass-assignment): every part of a position is the liaison's to set.
export mutation record(
  user: User,
  edit db: State,
  edit tx: Tx,
  id: Text,
  change: Edit<Position>,
) -> Position {
  // It takes what the liaison typed, unless their screen is behind or the history is full.
  spec typed = facts.typed_over(change, facts.position(old db, id))
  claim if succeeds { result == typed }
  claim if (old db).broadcasters.row(id)?.liaison_id == user.id
      and typed is not none
      and facts.entries(old db, id).size < max_answers {
    succeeds
  }

  // However long the history is, its liaison can leave the broadcaster withdrawn.
  claim if (old db).broadcasters.row(id)?.liaison_id == user.id and typed?.answer == :declined {
    succeeds or facts.position(old db, id).answer is :declined
  }

  // That's all that a full history takes.
  claim if succeeds and facts.entries(old db, id).size >= max_answers {
    identical(db.answers, (old db).answers)
      or (result.answer is :declined and facts.position(old db, id).answer is not :declined)
  }

  // What it returns has been saved as a new entry, unless that was the answer already.
  claim if succeeds and result != facts.position(old db, id) {
    any entry_id: Text {
      (old db).answers.row((id, entry_id)) is none
        and db.answers.row((id, entry_id)) is some(added)
        and added.position == Private(id, result)
    }
  }

  // It leaves every other broadcaster's answers alone.
  claim every key: (Text, Text) {
    key.0 == id or identical(db.answers.row(key), (old db).answers.row(key))
  }

  // It copies nothing to where the rest of the team could read it.
  claim identical(db, State { ..old db, answers: db.answers })

  saved = access.position_to_change(db, user, id)
  changed = change.over(saved)
  if changed != saved {
    count = access.answer_count(db, user, id) else panic("a liaison sees their own histories")
    if count >= max_answers and not changed.withdraws_from(saved) {
      fail calls.invalid(
        "This broadcaster's history is full. Ask a producer to remove it and add it again."
      )
    }

    entry = Entry { author_id: user.id, at: tx.now, position: Private(id, changed) }
    db.answers.insert((id, tx.new_id()), entry)
  }

  changed
}
