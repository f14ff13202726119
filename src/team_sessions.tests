// Random changes to the team, compared with a plain model of who may still join.
import random
import server/scenarios { Checkpoint, checkpoint, wait }
import ./helpers/accounts { can_join, id_of, invite, joined, mailed_code, signed_in }
import ./main { play }
import ./people
import ./roles { Role }

with scenarios

type Step = invite(Role) | set_role(Role) | disable | enable | withdraw | accept

// `sender` made their latest invitation, and is none once they've accepted. `link` is its code.
data Member { role: Role, is_disabled: Bool = false, sender: Text? = none, link: Text = "" }

fn Member.is_active_producer(self) -> Bool {
  @role is :producer and not @is_disabled and @sender is none
}

// `links` has every code that's been mailed, with whom it's for.
type Team { members: Map<Text, Member>, links: List<(Text, Text)> = [] }

fn Team.note_invitation(edit self, name: Str, sender: Str, since: Checkpoint) {
  link = mailed_code(name, since)
  @members[name] = Member { role: @members[name].role, sender, link }
  @links.push((name, link))
}

fn Team.end_invitations_from(edit self, sender: Str) {
  for name in @members.keys() {
    if @members[name].sender == sender { @members[name].is_disabled = true }
  }
}

fn Team.open_link(edit self, name: Str, link: Str) {
  is_open = @members.get(name) is some(it)
    and it.sender is not none
    and it.link == link
    and not it.is_disabled
  has_joined = can_join(link)

  // This is the harm, whatever the model says of the link.
  if has_joined {
    expect @members[@members[name].sender else never].is_active_producer()
  }

  expect has_joined == is_open
  if has_joined { @members[name].sender = none }
}

fn Team.take_step(edit self, by: Str, name: Str, step: Step) {
  (producer, since) = (signed_in(by), checkpoint())
  if step is :invite(role) {
    is_free = @members.get(name).map(it => it.sender is not none and not it.is_disabled) else true
    reply = producer.post_call(Server.people.invite(name, "{name}@example.com", role))
    expect (reply.status() < 300) == is_free
    if not is_free { return }
    @members[name] = Member { role }
    return @note_invitation(name, by, since)
  }

  member = copy (@members.get(name) else return)
  id = id_of(producer, name)
  match step {
    :invite(_) => never
    :set_role(role) => {
      producer.send(Server.people.set_role(id, role))
      @members[name].role = role
      if role is :liaison { @end_invitations_from(name) }
    }
    :disable => {
      producer.send(Server.people.set_disabled(id, true))
      @members[name].is_disabled = true
      @end_invitations_from(name)
    }
    :enable => {
      producer.send(Server.people.set_disabled(id, false))
      @members[name].is_disabled = false
      if member.is_disabled and member.sender is not none { @note_invitation(name, by, since) }
    }
    :withdraw => if member.sender is not none {
      producer.send(Server.people.withdraw(id))
      _ = @members.swap_remove(name)
    }
    :accept => if member.sender is not none { @open_link(name, member.link) }
  }
}

fn Team.expect_listed(self, by: Str) {
  listed = signed_in(by).send(Server.people.list())
  expect listed.size == @members.size
  for person in listed {
    member = @members[person.email.cut('@').0]
    expect (person.role, person.is_disabled, person.is_invited)
      == (member.role, member.is_disabled, member.sender is not none)
  }
}

test "whatever producers do, a link works just while its sender has stayed one" (seed: u32) {
  set_time_limit(2m)
  play(() => {
    _ = joined("pia", :producer)
    names: List<Text> = ["admin", "pia", "quin", "rae"]
    steps: [Step] = [
      :invite(:liaison), :invite(:liaison), :invite(:producer), :set_role(:liaison),
      :set_role(:producer), :disable, :disable, :enable, :enable, :withdraw, :accept,
    ]

    var team = Team { members: Map.of(names[..2], name => (name, Member { role: :producer })) }
    var rng = random.new(seed)
    for _ in 0..20 {
      producers = team.members.keys().filter(name => team.members[name].is_active_producer())
      by = producers[rng.below(producers.size)]
      others = names.filter(name => name != by)
      team.take_step(by, others[rng.below(others.size)], steps[rng.below(steps.size)])
      team.expect_listed(by)
      wait(1m)
    }

    for (name, link) in copy team.links { team.open_link(name, link) }
  })
}
