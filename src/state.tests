// These tests break each rule in `State.rules` on purpose. The mutations never do, so nothing else
// would notice if a rule were weakened or removed.
import ../share/position { Answer }

const aurora = Broadcaster { name: "Aurora", country: "Norway", band: :small, liaison_id: "ann" }

fn record_as(
  edit current: State,
  author_id: Str,
  entry_id: Str,
  note: Str = "",
  answer: Answer = :awaiting,
) {
  position = Private("aurora", Position { answer, ceiling: 700, note })
  entry = Entry { author_id, at: Moment.epoch(), position }
  current.answers.put(("aurora", entry_id), entry)
}

// Returns whether the rules let `user_id` make this edit, once Ann has recorded Aurora's answer.
fn is_allowed(user_id: Str, role: Int = 0, make_edit: fn(edit State)) -> Bool {
  var before = State {}
  before.broadcasters.insert("aurora", aurora)
  before.names.insert("ann", "Ann Berg")
  before.names.insert("pia", "Pia")
  record_as(edit before, "ann", "1")
  is_allowed_from(before, user_id, role, make_edit)
}

fn is_allowed_from(before: State, user_id: Str, role: Int, make_edit: fn(edit State)) -> Bool {
  var after = copy before, tx = saved_state.fake_tx(user_id, Moment.epoch(), role)
  make_edit(edit after)
  saved_state.run_rules(before, after, edit tx)
  tx.broken_rule is none  // It's an Error, whose text() is the rule's message, or else its name.
}

test "only a producer can set someone else's name" {
  expect is_allowed("ann", current => current.names.put("ann", "Ann"))
  expect not is_allowed("bo", current => current.names.put("ann", "Ann"))
  expect is_allowed("bo", Role.producer.rank(), current => current.names.put("ann", "Ann"))
}

test "nobody changes their name to a colleague's, though a producer may invite a namesake" {
  producer = Role.producer.rank()
  expect not is_allowed("ann", current => current.names.put("ann", " PIA "))
  expect not is_allowed("pia", producer, current => current.names.put("pia", "ann berg"))
  expect is_allowed("ann", current => current.names.put("ann", "ANN BERG"))
  expect is_allowed("pia", producer, current => current.names.put("cy", "Ann Berg"))
}

test "an open invitation is from an active producer" {
  var tx = saved_state.fake_tx("admin", Moment.epoch(), Role.producer.rank())
  [pia, quin] = ["pia@example.com", "quin@example.com"].map(email => {
    members.add_account(edit tx, email, members.no_password(), database).id
  }) else never

  (role, disabled) = (each(Role.producer, :liaison), each("nobody", "pia", "both"))
  members.set_role(edit tx, pia, role.rank(), members.allowed_by_app(), database)
  if disabled != "nobody" {
    members.disable(edit tx, pia, members.allowed_by_app(), database)
  }

  if disabled == "both" {
    members.disable(edit tx, quin, members.allowed_by_app(), database)
  }

  var current = State {}
  current.inviters.put(quin, pia)
  saved_state.run_rules(current, current, edit tx)
  expect (tx.broken_rule is none)
    == (disabled == "both" or (disabled == "nobody" and role is :producer))
}

test "only a producer sets the cost and the weights" {
  expect is_allowed("pia", Role.producer.rank(), current => { current.terms.cost = 5 })
  expect not is_allowed("ann", current => { current.terms.cost = 5 })
  expect not is_allowed("ann", current => { current.terms.weights.small = 5 })
}

fn grant_to(edit current: State, id: Str) {
  promising = Fund(100, Map.of([id], key => (Text(key), terms.Euros(10)))) catch _ { never }
  current.fund = Private("producers", promising)
}

test "only a producer sets the fund and the grants" {
  expect is_allowed("pia", Role.producer.rank(), current => grant_to(edit current, "aurora"))
  expect not is_allowed("ann", current => grant_to(edit current, "aurora"))
}

test "only a listed broadcaster has a grant" {
  expect not is_allowed("pia", Role.producer.rank(), current => grant_to(edit current, "boreal"))
  expect not is_allowed("pia", Role.producer.rank(), current => {
    grant_to(edit current, "aurora")
    current.broadcasters.remove("aurora")
    current.answers.remove(("aurora", "1"))
  })
}

test "only a producer changes the list" {
  given_to_bo = Broadcaster { ..aurora, liaison_id: "bo" }
  expect is_allowed(
    "pia",
    Role.producer.rank(),
    current => current.broadcasters.put("aurora", given_to_bo),
  )
  expect not is_allowed("bo", current => current.broadcasters.put("aurora", given_to_bo))
  expect not is_allowed("ann", current => current.broadcasters.remove("aurora"))
}

test "no broadcaster is given another's name and country" {
  (name, id) = (each("aurora ", "Boreal"), each("aurora", "another"))
  is_put = is_allowed("pia", Role.producer.rank(), current => {
    current.broadcasters.put(id, Broadcaster { ..aurora, name })
  })

  expect is_put == (name == "Boreal" or id == "aurora")
}

test "only its liaison records a broadcaster's answer, and in their own name" {
  expect is_allowed("ann", current => record_as(edit current, "ann", "2"))
  expect not is_allowed("ann", current => record_as(edit current, "bo", "2"))
  expect not is_allowed("bo", current => record_as(edit current, "bo", "2"))
  expect not is_allowed("pia", Role.producer.rank(), current => record_as(edit current, "pia", "2"))
}

test "a recorded answer is never rewritten" {
  expect not is_allowed("ann", current => record_as(edit current, "ann", "1", note: "Edited"))
  expect not is_allowed("ann", current => current.answers.remove(("aurora", "1")))
}

test "a new answer comes after the earlier ones" {
  expect not is_allowed("ann", current => record_as(edit current, "ann", "0"))
}

test "the list doesn't grow past its limit" {
  size = each(200, 201)
  is_added = is_allowed("pia", Role.producer.rank(), current => {
    for n in 2..=size {
      current.broadcasters.insert("{n}", Broadcaster { ..aurora, name: "TV {n}" })
    }
  })

  expect is_added == (size == 200)
}

test "no history grows past its limit" {
  size = each(1_000, 1_001)
  is_added = is_allowed("ann", current => {
    for n in 2..=size { record_as(edit current, "ann", "{n}") }
  })

  expect is_added == (size == 1_000)
}

// A history from before there was a limit can be longer than 1,000.
test "a full history takes one withdrawal, if it doesn't end in one, and nothing else" {
  (size, last) = (each(1_000, 1_001, 1_200), each(Answer.confirmed, :awaiting, :declined))
  var before = State {}
  before.broadcasters.insert("aurora", aurora)
  for n in 0..size { record_as(edit before, "ann", n.zero_pad(4), answer: last) }
  for answer in Answer.all {
    expect is_allowed_from(
      before,
      "ann",
      0,
      current => record_as(edit current, "ann", "a", answer: answer),
    ) == (answer is :declined and last is not :declined)
  }

  expect not is_allowed_from(before, "ann", 0, current => {
    for entry_id in ["a", "b"] { record_as(edit current, "ann", entry_id, answer: :declined) }
  })
}

test "a broadcaster's answers are removed with it" {
  expect not is_allowed(
    "pia",
    Role.producer.rank(),
    current => current.broadcasters.remove("aurora"),
  )
  expect is_allowed("pia", Role.producer.rank(), current => {
    current.broadcasters.remove("aurora")
    current.answers.remove(("aurora", "1"))
  })
}
