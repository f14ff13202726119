// What trial.stet keeps of the grants that a producer is trying. Each remembers the saved amount
// that they know it would replace, which doesn't follow the screen. The server refuses a save if
// that's no longer the one.
import ../../share/terms { Euros }
import ../../src/support { GrantChange }
import ../../src/what_if { Preview, TriedGrant }

data Try { amount: Euros, replaces: Euros }

pub type Tries { by_id: Map<Text, Try> = Map() }

pub fn Tries.new() -> Tries { Tries {} }

pub fn Tries.is_empty(self) -> Bool { @by_id.is_empty() }

pub fn Tries.amounts(self) -> Map<Text, Euros> {
  Map.of(@by_id.keys(), id => (id, @by_id[id].amount))
}

// `saved` is the grant as the page has it now. Only the first try goes by that.
pub fn Tries.set(edit self, id: Str, amount: Euros, saved: Euros) {
  claim @by_id.get(id)?.amount == amount
  claim if not (old @by_id).has(id) { @by_id.get(id)?.replaces == saved }
  claim every other, it in old @by_id { @by_id.get(other)?.replaces == it.replaces }

  replaces = @by_id.get(id)?.replaces else saved
  @by_id[id] = Try { amount, replaces }
}

// What to send to save these.
pub fn Tries.to_save(self, listed: [TriedGrant]) -> List<GrantChange> {
  claim every sent in result { @by_id.get(sent.id)?.replaces == sent.replaces }

  listed.filter_map(grant => GrantChange {
    id: grant.id,
    label: grant.label,
    replaces: (try @by_id.get(grant.id)).replaces,
    amount: grant.amount,
  })
}

// Call this only once the producer has been told of the new amount, or has saved it themselves.
pub fn Tries.learn(edit self, id: Str, saved: Euros) {
  if edit @by_id.get(id) is some(it) { it.replaces = saved }
}

// Another amount may have been tried while the save was on its way.
pub fn Tries.end_saved(edit self, saved: [GrantChange]) {
  @by_id.retain((id, it) => not saved.any(grant => grant.id == id and grant.amount == it.amount))
  for grant in saved { @learn(grant.id, grant.amount) }
}

// A preview lists each grant that it was asked for, unless its broadcaster has been removed.
pub fn Tries.end_removed(edit self, preview: Preview) {
  @by_id.retain(
    (id, _) => not preview.choices.grants.has(id) or preview.tried.any(it => it.id == id)
  )
}
