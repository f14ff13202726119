// What the server saves, and the rules that it follows. Rows are held in memory, and each change is
// synced to a log on disk before the reply is sent.
import server/members
import server/private_rows { Private }
import server/saved_state
import server/store
import ../share/broadcaster { Broadcaster, max_broadcasters }
import ../share/position { max_answers, Position }
import ../share/terms { Terms }
import ./access
import ./facts
import ./fund { Fund }
import ./roles { Role }
import ./spelling

// A form shows the message that follows each `where`.
pub type UserName = Text
  where not it.is_blank() and it.char_count() <= 100, "Enter a name of up to 100 characters."

// A broadcaster that was listed twice would be charged twice.
pub fn identity_of(broadcaster: Broadcaster) -> (Text, Text) {
  (spelling.key(broadcaster.country), spelling.key(broadcaster.name))
}

// `identity` can't be unique, since older releases took two spaces for another name than one.
pub data BroadcasterIndexes {
  identity: store.Index<(Text, Text)>,
  name: store.Index<Text>,
  liaison: store.Index<Text>,
}

pub BroadcasterIndexes is store.Indexes<Text, Broadcaster> {
  fn add_keys(edit self, _id: Text, broadcaster: Broadcaster) {
    @identity.add(identity_of(broadcaster))
    @name.add(spelling.key(broadcaster.name))
    if broadcaster.liaison_id is some(id) { @liaison.add(id) }
  }
}

pub type BroadcasterTable = store.Table<Text, Broadcaster, store.InMemory, BroadcasterIndexes>

// One recorded answer. Its position's owner is the broadcaster, and only access.stet can open it.
pub data Entry { author_id: Text, at: Moment, position: Private<Position> }

// Fees aren't saved. They're worked out from these rows whenever they're shown.
pub type State {
  // By user id. Show these to others, and not email addresses.
  pub names: store.Table<Text, UserName> = store.Table(),
  pub terms: Terms = Terms {},
  pub broadcasters: BroadcasterTable = store.Table(),
  // By the broadcaster's id and then the entry's, so a broadcaster's last entry is its answer now.
  pub answers: store.Table<(Text, Text), Entry> = store.Table(),
  // It's sealed whole, since a row for each grant would show who has one. None is an empty fund.
  pub fund: Private<Fund>? = none,
  // By user id, the id of whoever last invited them. Older releases didn't record that.
  pub inviters: store.Table<Text, Text> = store.Table(),
}

pub State is store.Tables

// Names are compared as broadcasters' are. Invited and disabled people have theirs here too.
pub fn State.has_colleague_named(self, user_id: Str, name: Str) -> Bool {
  claim result == any (id, other) in @names.entries() {
    id != user_id and spelling.key(other) == spelling.key(name)
  }

  wanted = spelling.key(name)
  @names.all().to_list().any(((id, other)) => id != user_id and spelling.key(other) == wanted)
}

// What a screen calls a listed broadcaster, wherever its country isn't beside it.
pub fn State.label_of(self, listed: Broadcaster) -> Text {
  claim result == facts.label(@broadcasters, listed)

  name = spelling.key(listed.name)
  has_namesake = @broadcasters.count_by(it => it.name, name) > 1
  spec ids = @broadcasters.rows_with(it => it.name, name).keys()
  prove has_namesake == (ids.size > 1)
  prove every id: Text { ids.has(id) == facts.is_named(@broadcasters, id, name) }
  prove if has_namesake {
    ids[0] != ids[1]
      and facts.is_named(@broadcasters, ids[0], name)
      and facts.is_named(@broadcasters, ids[1], name)
  }

  if has_namesake { "{listed.name} ({listed.country})" } else { listed.name }
}

pub fn has_open_invitation(team: members.Members, user_id: Str) -> Bool {
  team.get(user_id) is some(member) and member.invited and not member.disabled
}

pub const database = saved_state.Database<State>.new()

// Users sign in with an email address that they've shown is theirs. Their session is in a cookie.
pub const store_options: saved_state.Options = saved_state.Options {
  members: members.Options {
    token_transport: :cookie,
    names: :confirmed_emails,
    // This lets one producer remove another who has left.
    top_role: Role.producer.rank(),
  },
}

pub State is saved_state.Stored {
  keeps_members = true
  keeps_jobs = true
  staff_role = Role.producer.rank()  // The lowest rank for an export that takes `Staff`.

  // This runs after every change, whichever mutation, job or sign-up made it. If a rule is broken,
  // nothing is saved.
  fn rules(before: State, after: State, edit tx: saved_state.Tx) {
    State { names, terms: _, broadcasters, answers, fund: _, inviters } = after
    is_producer = roles.is_producer(tx.role)

    only_own_name = names.all_changes(before.names, (member_id, _, _) => member_id == tx.user_id)
    tx.guard_rule("only a producer can set someone else's name", only_own_name or is_producer)

    // A producer may still invite two people of one name.
    borrows_no_name = names.all_changes(before.names, (member_id, old_name, new_name) => {
      (some(was), some(name)) = (old_name, new_name) else return true
      member_id != tx.user_id or name == was or not before.has_colleague_named(member_id, name)
    })

    kept_names = tx.keeps_rule("nobody changes their name to a colleague's", borrows_no_name)
    proved require kept_names

    // Nobody but a producer can change an account's role, or disable or enable it.
    invitations_stand = not is_producer
      or inviters.all().to_list().all(((invitee_id, inviter_id)) => {
        not has_open_invitation(tx.members, invitee_id)
          or (tx.members.get(inviter_id) is some(inviter)
            and not inviter.disabled
            and roles.is_producer(inviter.role))
      })

    tx.guard_rule("an open invitation is from an active producer", invitations_stand)

    kept_terms = tx.keeps_rule(
      "only a producer sets the cost and the weights",
      is_producer or after.terms == before.terms,
    )
    proved require kept_terms

    kept_fund = tx.keeps_rule(
      "only a producer sets the fund and the grants",
      is_producer or after.fund == before.fund,
    )
    proved require kept_fund

    is_same_list = broadcasters.all_changes(before.broadcasters, (_, _, _) => false)
    kept_list = tx.keeps_rule("only a producer changes the list", is_producer or is_same_list)
    proved require kept_list

    adds_no_twin = broadcasters.all_new_values(
      before.broadcasters,
      row => identity_of(row),
      identity => broadcasters.count_by(it => it.identity, identity) == 1,
    )

    kept_distinct =
      tx.keeps_rule("no broadcaster is given another's name and country", adds_no_twin)
    proved require kept_distinct

    is_by_liaison = answers.all_changes(before.answers, (key, _, new_entry) => {
      entry = new_entry else return true
      entry.author_id == tx.user_id and before.broadcasters.get(key.0)?.liaison_id == tx.user_id
    })

    kept_authors = tx.keeps_rule("only its liaison records a broadcaster's answer", is_by_liaison)
    proved require kept_authors

    is_only_added_to = answers.all_changes(before.answers, (key, old_entry, new_entry) => {
      old_entry is none or (new_entry is none and not broadcasters.has(key.0))
    })

    kept_history = tx.keeps_rule("a recorded answer is never rewritten", is_only_added_to)
    proved require kept_history

    // A broadcaster's last entry is taken as its answer, so one that sorted earlier would be
    // ignored.
    is_added_last = answers.all_changes(before.answers, (key, old_entry, _) => {
      old_entry is not none or before.answers.all().under(key.0).after(key).count() == 0
    })

    tx.guard_rule("a new answer comes after the earlier ones", is_added_last)

    // These two limit what the contest can grow to. Rows that are already saved can stay.
    list_has_room = broadcasters.size() <= max(max_broadcasters, before.broadcasters.size())
    tx.guard_rule("the list doesn't grow past its limit", list_has_room)

    histories_have_room = answers.all_changes(before.answers, (key, old_entry, new_entry) => {
      (none, some(entry)) = (old_entry, new_entry) else return true
      count = answers.count_under(key.0)
      is_only_new_one = count == before.answers.count_under(key.0) + 1
      count <= max_answers or (is_only_new_one and access.is_withdrawal(before, key.0, entry))
    })

    kept_short = tx.keeps_rule("a full history only takes a withdrawal", histories_have_room)
    proved require kept_short

    leaves_nothing = broadcasters.all_changes(before.broadcasters, (id, _, _) => {
      broadcasters.has(id) or answers.count_under(id) == 0
    })

    tx.guard_rule("a broadcaster's answers are removed with it", leaves_nothing)

    // Nobody else can change the list or a grant, so the fund isn't opened for a liaison's change.
    grants_are_listed = not is_producer or access.has_no_stray_grant(after)
    tx.guard_rule("only a listed broadcaster has a grant", grants_are_listed)
  }
}
