// Proves that what a liaison is sent depends only on what they may know. Nothing calls this code.
// It covers each route that main.stet lets open a position.
import calls { Edit, Seen }
import server/backend { Tx, User }
import server/members { Members }
import ../share/position { Position }
import ../share/terms { Euros, Weights }
import ./access { Payer }
import ./answers
import ./broadcasters { Removal }
import ./facts
import ./fee_sheet
import ./fund { Grants }
import ./lineup
import ./roles { Role }
import ./state { State }
import ./support { GrantChange, Money }
import ./what_if

// The two contests agree on all that this liaison may know (NOTES.md, rule 9). They may differ in
// the fund, in others' ceilings, grants, notes and earlier answers, and in the rounds that those
// lead to.
spec fn look_alike(one: State, other: State, user: User) -> Bool {
  user.role == Role.liaison.rank()
    and identical(one.terms, other.terms)
    and identical(one.names, other.names)
    and identical(one.broadcasters, other.broadcasters)
    and who_remains(one) == who_remains(other)
    and every (id, details) in one.broadcasters.entries() {
      facts.position(one, id).answer == facts.position(other, id).answer
        and if details.liaison_id == user.id {
          identical(facts.entries(one, id), facts.entries(other, id))
            and facts.grant(one, id) == facts.grant(other, id)
        }
    }
}

spec fn who_remains(db: State) -> [Text] { access.payers(db).map(payer => payer.id) }

// The same broadcasters remain, so they have the same weights, and so the same fees.
proof fn same_payers(one: State, other: State, user: User) {
  require look_alike(one, other, user)
  claim identical(access.payers(one), access.payers(other))

  (payers, other_payers) = (access.payers(one), access.payers(other))
  prove every i, payer in payers { payer.id == other_payers[i].id }
  prove identical(payers.map(payer => payer.weight), other_payers.map(payer => payer.weight))
  prove payers.map(payer => payer.fee) == other_payers.map(payer => payer.fee)
}

// A refusal can give a secret away too, so those are compared as well.
type Reply<T, E> = sent(T) | refused(E)

fn reply_to<T, E>(call: fn() -> T fails E) -> Reply<T, E> {
  :sent(call() catch refusal { return :refused(refusal) })
}

pub fn lineup_is_the_same(one: State, other: State, user: User) -> ProofOnly<Bool> fails nothing {
  proved require look_alike(one, other, user)
  claim result

  (payers, other_payers) = (access.payers(one), access.payers(other))
  prove identical(payers, other_payers) by { same_payers(one, other, user) }
  first = lineup.current(user, one) catch _ { return proof_only(false) }
  second = lineup.current(user, other) catch _ { return proof_only(false) }
  prove first.rows.size == second.rows.size
  prove every i, row in first.rows { row.id == second.rows[i].id }
  prove every i, row in first.rows { row.ceiling == second.rows[i].ceiling }
  prove every i, row in first.rows { row.margin == second.rows[i].margin }
  prove every i, row in first.rows { identical(row, second.rows[i]) }
  proof_only(identical(first, second))
}

// The two teams may differ in any way, so nothing that's sent comes from anyone's address.
pub fn dossier_is_the_same(
  one: State,
  other: State,
  team: Members,
  other_team: Members,
  user: User,
  id: Text,
) -> ProofOnly<Bool> fails nothing {
  proved require look_alike(one, other, user)
  claim result

  (payers, other_payers) = (access.payers(one), access.payers(other))
  prove identical(payers, other_payers) by { same_payers(one, other, user) }
  first = reply_to(() => answers.dossier_for(user, one, team, id))
  second = reply_to(() => answers.dossier_for(user, other, other_team, id))
  prove if first is :refused(_) { identical(first, second) }
  prove if first is :sent(a) and second is :sent(b) { a.row.ceiling == b.row.ceiling }
  prove if first is :sent(a) and second is :sent(b) { a.row.margin == b.row.margin }
  prove if first is :sent(a) and second is :sent(b) { identical(a.row, b.row) }
  prove if first is :sent(a) and second is :sent(b) { identical(a.history, b.history) }
  proof_only(identical(first, second))
}

proof fn same_row(one: State, other: State, user: User, payers: [Payer], id: Text) {
  require look_alike(one, other, user), one.broadcasters.row(id) is not none
  claim identical(lineup.row_for(one, user, payers, id), lineup.row_for(other, user, payers, id))

  prove any entry in one.broadcasters.entries() {
    entry.0 == id and one.broadcasters.row(id) == entry.1
  }

  prove facts.position(one, id).answer == facts.position(other, id).answer
  prove if access.is_trusted(one, user, id) {
    identical(facts.entries(one, id), facts.entries(other, id))
  }

  prove if access.is_trusted(one, user, id) { facts.position(one, id) == facts.position(other, id) }
  prove access.ceiling_of(one, user, id) == access.ceiling_of(other, user, id)
  prove access.grant_of(one, user, id) == access.grant_of(other, user, id)
}

pub fn fee_sheet_is_the_same(one: State, other: State, user: User) -> Bool {
  proved require look_alike(one, other, user)
  claim result

  (payers, other_payers) = (access.payers(one), access.payers(other))
  prove identical(payers, other_payers) by { same_payers(one, other, user) }
  (first, second) = (fee_sheet.remaining(one, user), fee_sheet.remaining(other, user))
  prove every i, payer in payers { identical(first[i], second[i]) } by {
    same_row(one, other, user, payers, payer.id)
  }

  prove identical(first, second)
  fee_sheet.lines_for(first) == fee_sheet.lines_for(second)
}

pub fn previews_are_refused_alike(
  one: State,
  other: State,
  user: User,
  leaving: List<Text>,
  cost: Euros?,
  weights: Weights?,
  grants: Grants,
) -> ProofOnly<Bool> fails nothing {
  proved require look_alike(one, other, user)
  claim result

  first = (
    reply_to(() => what_if.preview(user, one, leaving, cost, weights, grants)),
    reply_to(() => what_if.candidates(user, one)),
  )
  second = (
    reply_to(() => what_if.preview(user, other, leaving, cost, weights, grants)),
    reply_to(() => what_if.candidates(user, other)),
  )
  proof_only(identical(first, second))
}

// This is only about the reply. Once the answer is saved, who remains may differ.
pub fn recording_is_answered_alike(
  edit one: State,
  edit other: State,
  edit tx: Tx,
  user: User,
  id: Text,
  change: Edit<Position>,
) -> ProofOnly<Bool> fails nothing {
  proved require look_alike(one, other, user)
  claim result

  first = reply_to(() => answers.record(user, edit one, edit tx, id, change))
  second = reply_to(() => answers.record(user, edit other, edit tx, id, change))
  proof_only(identical(first, second))
}

pub fn removal_is_refused_alike(
  edit one: State,
  edit other: State,
  user: User,
  seen: Seen<Removal>,
) -> ProofOnly<Bool> fails nothing {
  proved require look_alike(one, other, user)
  claim result

  first = reply_to(() => broadcasters.remove(user, edit one, seen))
  second = reply_to(() => broadcasters.remove(user, edit other, seen))
  proof_only(identical(first, second))
}

pub fn fund_is_refused_alike(
  edit one: State,
  edit other: State,
  user: User,
  id: Text,
  change: Edit<Money>,
  seen: Seen<List<GrantChange>>,
) -> ProofOnly<Bool> fails nothing {
  proved require look_alike(one, other, user)
  claim result

  first = (
    reply_to(() => support.overview(user, one)),
    reply_to(() => support.set_size(user, edit one, change)),
    reply_to(() => support.set_grant(user, edit one, id, change)),
    reply_to(() => support.save_tried(user, edit one, seen)),
  )
  second = (
    reply_to(() => support.overview(user, other)),
    reply_to(() => support.set_size(user, edit other, change)),
    reply_to(() => support.set_grant(user, edit other, id, change)),
    reply_to(() => support.save_tried(user, edit other, seen)),
  )
  proof_only(identical(first, second))
}
