// What the server saves, and the rules that it follows. Rows are held in memory, and each change is
// synced to a log on disk before the reply is sent.
import server/members
import server/private_rows { Private }
import server/saved_state
import server/store
import ../share/broadcaster { Broadcaster, max_broadcasters }
import ../share/position { max_answers, Position }
import ../share/terms { Terms }
import ./access
import ./facts
import ./fund { Fund }
import ./roles { Role }
import ./spelling

// A form shows the message that follows each `where`.
pub type UserName = Text
  where not it.is_blank() and it.char_count() <= 100, "Enter a name of up to 100 characters."

// A broadcaster that was listed twice would be charged twice.
pub fn identity_of(broadcaster: Broadcaster) -> (Text, Text) {
  (spelling.key(broadcaster.country), spelling.key(broadcaster.name))
}

// `identity` can't be unique, since older releases took two spaces for another name than one.
pub data BroadcasterIndexes {
  identity: store.Index<(Text, Text)>,
  name: store.Index<Text>,
  liaison: store.Index<Text>,
}

pub BroadcasterIndexes is store.Indexes<Text, Broadcaster> {
  fn add_keys(edit self, _id: Text, broadcaster: Broadcaster) {
    @identity.add(identity_of(broadcaster))
    @name.add(spelling.key(broadcaster.name))
    if broadcaster.liaison_id is some(id) { @liaison.add(id) }
  }
}

pub type BroadcasterTable = store.Table<Text, Broadcaster, store.InMemory, BroadcasterIndexes>

// One recorded answer. Its position's owner is the broadcaster, and only access.stet can open it.
pub data Entry { author_id: Text, at: Moment, position: Private<Position> }

// Fees aren't saved. They're worked out from these rows whenever they're shown.
pub type State {
  // By user id. Show these to others, and not email addresses.
  pub names: store.Table<Text, UserName> = store.Table(),
  pub terms: Terms = Terms {},
  pub broadcasters: BroadcasterTable = store.Table(),
  // By the broadcaster's id and then the entry's, so a broadcaster's last entry is its answer now.
  pub answers: store.Table<(Text, Text), Entry> = store.Table(),
  // It's sealed whole, since a row for each grant would show who has one. None is an empty fund.
  pub fund: Private<Fund>? = none,
  // By user id, the id of whoever last invited them. Older releases didn't record that.
  pub inviters: store.Table<Text, Text> = store.Table(),
}

pub State is store.Tables

// Names are compared as broadcasters' are. Invited and disabled people have theirs here too.
pub fn State.has_colleague_named(self, user_id: Str, name: Str) -> Bool {
  claim result == any (id, other) in @names.entries() {
    id != user_id and spelling.key(other) == spelling.key(name)
  }

  wanted = spelling.key(name)
  @names.all().to_list().any(((id, other)) => id != user_id and spelling.key(other) == wanted)
}

// What a screen calls a listed broadcaster, wherever its country isn't beside it.
pub fn State.label_of(self, listed: Broadcaster) -> Text {
  claim result == facts.label(@broadcasters, listed)

  name = spelling.key(listed.name)
  has_namesake = @broadcasters.count_by(it => it.name, name) > 1
  spec ids = @broadcasters.rows_with(it => it.name, name).keys()
  prove has_namesake == (ids.size > 1)
  prove every id: Text { ids.has(id) == facts.is_named(@broadcasters, id, name) }
  prove if has_namesake {
    ids[0] != ids[1]
      and facts.is_named(@broadcasters, ids[0], name)
      and facts.is_named(@broadcasters, ids[1], name)
  }

  if has_namesake { "{listed.name} ({listed.country})" } else { listed.name }
}

pub fn has_open_invitation(team: members.Members, user_id: Str) -> Bool {
  team.get(user_id) is some(member) and member.invited and not member.disabled
}

pub const database = saved_state.Database<State>.new()

// Users sign in with an email address that they've shown is theirs. Their session is in a cookie.
pub const store_options: saved_state.Options = saved_state.Options {
  members: members.Options {
    token_transport: :cookie,
    names: :confirmed_emails,
    // This lets one producer remove another who has left.
    top_role: Role.producer.rank(),
  },
}

pub State is saved_state.Stored {
  keeps_members = true
  keeps_jobs = true
  staff_role = Role.producer.rank()  // The lowest rank for an export that takes `Staff`.

  // This runs after every change, whichever mutation or job made it. If a rule is broken, nothing
  // is saved. `keeps_rule` and `guard_rule` both check that. With `keeps_rule` and the line after
  // it, `stet prove` also shows that no change can break the rule. So use `guard_rule` only where
  // that proof is out of reach, and say why. The longer conditions are below, in the same order.
  fn rules(before: State, after: State, edit tx: saved_state.Tx) {
    // A new field won't compile until it's listed here.
    State { names: _, terms, broadcasters: _, answers: _, fund, inviters: _ } = after
    (user_id, is_producer) = (tx.user_id, roles.is_producer(tx.role))

    // ## The team
    only_own_name = is_producer or names_nobody_else(before, after, user_id)
    kept_own_name = tx.keeps_rule("only a producer can set someone else's name", only_own_name)
    proved require kept_own_name

    is_own_name = borrows_no_name(before, after, user_id)
    kept_names = tx.keeps_rule("nobody changes their name to a colleague's", is_own_name)
    proved require kept_names

    // Nobody but a producer can change an account's role, or disable or enable it. This is about
    // every invitation, and a proof can't assume that it held before the change.
    invitations_stand = not is_producer or has_no_stray_invitation(after, tx.members)
    tx.guard_rule("an open invitation is from an active producer", invitations_stand)

    // ## The list
    is_producers_list = is_producer or is_same_list(before, after)
    kept_list = tx.keeps_rule("only a producer changes the list", is_producers_list)
    proved require kept_list

    is_distinct = adds_no_twin(before, after)
    kept_distinct = tx.keeps_rule("no broadcaster is given another's name and country", is_distinct)
    proved require kept_distinct

    kept_size = tx.keeps_rule("the list doesn't grow past its limit", list_has_room(before, after))
    proved require kept_size

    is_tidy = leaves_no_answers(before, after)
    kept_tidy = tx.keeps_rule("a broadcaster's answers are removed with it", is_tidy)
    proved require kept_tidy

    // ## The answers
    is_by_liaison = is_recorded_by_liaison(before, after, user_id)
    kept_authors = tx.keeps_rule("only its liaison records a broadcaster's answer", is_by_liaison)
    proved require kept_authors

    is_only_added_to = rewrites_no_answer(before, after)
    kept_history = tx.keeps_rule("a recorded answer is never rewritten", is_only_added_to)
    proved require kept_history

    // A proof doesn't know that a new id sorts after those that are saved.
    tx.guard_rule("a new answer comes after the earlier ones", adds_answers_last(before, after))

    has_room = histories_have_room(before, after)
    kept_short = tx.keeps_rule("a full history only takes a withdrawal", has_room)
    proved require kept_short

    // ## The cost and the weights
    is_producers_terms = is_producer or terms == before.terms
    kept_terms = tx.keeps_rule("only a producer sets the cost and the weights", is_producers_terms)
    proved require kept_terms

    // ## The fund, whose own type keeps the grants within it
    is_producers_fund = is_producer or fund == before.fund
    kept_fund = tx.keeps_rule("only a producer sets the fund and the grants", is_producers_fund)
    proved require kept_fund

    // Nobody else can change the list or a grant, so the fund isn't opened for a liaison's change.
    // This is about every grant, and a proof can't assume that it held before the change.
    grants_are_listed = not is_producer or access.has_no_stray_grant(after)
    tx.guard_rule("only a listed broadcaster has a grant", grants_are_listed)
  }
}

// ## The rules' conditions on the team

fn names_nobody_else(before: State, after: State, user_id: Str) -> Bool {
  after.names.all_changes(before.names, (member_id, _, _) => member_id == user_id)
}

// A producer may still invite two people of one name.
fn borrows_no_name(before: State, after: State, user_id: Str) -> Bool {
  after.names.all_changes(before.names, (member_id, old_name, new_name) => {
    (some(was), some(name)) = (old_name, new_name) else return true
    member_id != user_id or name == was or not before.has_colleague_named(member_id, name)
  })
}

fn has_no_stray_invitation(db: State, team: members.Members) -> Bool {
  db.inviters.all().to_list().all(((invitee_id, inviter_id)) => {
    not has_open_invitation(team, invitee_id)
      or (team.get(inviter_id) is some(inviter)
        and not inviter.disabled
        and roles.is_producer(inviter.role))
  })
}

// ## On the list

fn is_same_list(before: State, after: State) -> Bool {
  after.broadcasters.all_changes(before.broadcasters, (_, _, _) => false)
}

// This only tests a name or a country that's new, so a pair that an older release let in can stay.
fn adds_no_twin(before: State, after: State) -> Bool {
  after.broadcasters.all_new_values(
    before.broadcasters,
    row => identity_of(row),
    identity => after.broadcasters.count_by(it => it.identity, identity) == 1,
  )
}

// A longer list that's already saved can stay.
fn list_has_room(before: State, after: State) -> Bool {
  after.broadcasters.size() <= max(max_broadcasters, before.broadcasters.size())
}

fn leaves_no_answers(before: State, after: State) -> Bool {
  after.broadcasters.all_changes(before.broadcasters, (id, _, _) => {
    after.broadcasters.has(id) or after.answers.count_under(id) == 0
  })
}

// ## On the answers

fn is_recorded_by_liaison(before: State, after: State, user_id: Str) -> Bool {
  after.answers.all_changes(before.answers, (key, _, new_entry) => {
    entry = new_entry else return true
    entry.author_id == user_id and before.broadcasters.get(key.0)?.liaison_id == user_id
  })
}

fn rewrites_no_answer(before: State, after: State) -> Bool {
  after.answers.all_changes(before.answers, (key, old_entry, new_entry) => {
    old_entry is none or (new_entry is none and not after.broadcasters.has(key.0))
  })
}

// A broadcaster's last entry is taken as its answer, so one that sorted earlier would be ignored.
fn adds_answers_last(before: State, after: State) -> Bool {
  after.answers.all_changes(before.answers, (key, old_entry, _) => {
    old_entry is not none or before.answers.all().under(key.0).after(key).count() == 0
  })
}

// A longer history that's already saved can stay.
fn histories_have_room(before: State, after: State) -> Bool {
  after.answers.all_changes(before.answers, (key, old_entry, new_entry) => {
    (none, some(entry)) = (old_entry, new_entry) else return true
    count = after.answers.count_under(key.0)
    is_only_new_one = count == before.answers.count_under(key.0) + 1
    count <= max_answers or (is_only_new_one and access.is_withdrawal(before, key.0, entry))
  })
}
