import calls { Edit }
import server/access_test { Customer }
import server/scenarios { Reply, TestClient, anonymous }
import server/two_worlds
import ../share/position { Answer, Position }
import ../share/terms { Terms }
import ./answers
import ./broadcasters { Removal }
import ./contest
import ./helpers/accounts { joined, renaming, signed_in }
import ./helpers/requests { adding, granting, hand_over, recording, resizing }
import ./main { play }
import ./people
import ./quintet { quintet }
import ./roles { Role }
import ./starlight { starlight }
import ./support { GrantChange }

// This finds each export by itself, and fails if a liaison can see or change what's another's, or
// use what's only for producers.
test "each route keeps users apart" with scenarios {
  set_time_limit(5m)
  access_test.run(play, set_up_users, [
    :shared("/_calls/account/join"),
    :shared("/_calls/reset/*"),
    :shared("/_calls/answers/dossier"),
    :shared("/fees.csv"),
    :shared("/_calls/lineup/current"),
  ])
}

// The test above lets a `:shared` route send anything. This one plays a scene twice, changing only
// a secret, and fails if any route then sends an outsider something different.
test "only a producer can tell what a liaison's email address is" with scenarios {
  set_time_limit(5m)
  two_worlds.run(play, worlds => {
    (admin, (bo, _)) = (signed_in("admin"), joined("bo"))
    _ = worlds.secretly_either(
      owner: admin,
      outsiders: [bo, anonymous()],
      () => admin.post_call(Server.people.invite("Ann", "ann@example.com", :liaison)),
      () => admin.post_call(Server.people.invite("Ann", "amy@example.com", :liaison)),
    )

    _ = bo.post_call(Server.answers.record("none", Edit.of(Position {}, Position {})))
  })
}

// two_worlds would give Bo the author's password to sign in with, so that's left to the test above.
test "a history gives no author's address to a liaison, or to a demoted producer" with scenarios {
  set_time_limit(5m)
  role = each(Role.liaison, :producer)
  two_worlds.run(play, worlds => inherit_an_answer(edit worlds, role), except: [
    "POST /_calls/account/sign_in",
  ])
}

fn inherit_an_answer(edit worlds: two_worlds.Worlds, first_role: Role) {
  (producer, (bo, bo_id)) = (signed_in("admin"), joined("bo", first_role))
  id = producer.send(adding("Aurora", liaison_id: bo_id))
  _ = worlds.secretly_either(
    owner: producer,
    outsiders: [bo],
    () => answer_as_colleague(producer, id, mailbox: "ann"),
    () => answer_as_colleague(producer, id, mailbox: "amy"),
  )

  hand_over(producer, id, bo_id)
  producer.send(Server.people.set_role(bo_id, :liaison))
  expect bo.send(Server.answers.dossier(id)).history?.size == 1
  try_removing_and_renaming(bo, id)
}

fn answer_as_colleague(producer: TestClient, id: Str, mailbox: Str) -> Reply {
  (colleague, colleague_id) = joined(mailbox)
  _ = colleague.send(renaming(colleague, "Colleague"))
  hand_over(producer, id, colleague_id)
  colleague.post_call(recording(colleague, id, :confirmed, 700))
}

// Whatever Bo records, Delta can pay with either of these ceilings, and Fjord with neither.
test "a liaison can't tell what another's broadcaster can pay, or read its notes" with scenarios {
  set_time_limit(5m)
  (name, low, high) = each(("Delta", 1_200_000, 5_000_000), ("Fjord", 10, 40_000))
  two_worlds.run(play, worlds => record_secretly(edit worlds, name, low, high))
}

// These pairs give the same line-up today, but not after every answer that Bo could record. He sees
// who remains, so recording is the one thing that can tell him more (NOTES.md, rule 9).
test "a liaison can't tell if another's ceiling is near its fee, unless they change who remains"
    with scenarios {
  set_time_limit(5m)
  (name, low, high) = each(("Delta", 121_000, 500_000), ("Fjord", 10, 57_000))
  two_worlds.run(play, worlds => record_secretly(edit worlds, name, low, high), except: [
    "POST /_calls/answers/record",
  ])
}

fn record_secretly(edit worlds: two_worlds.Worlds, name: Str, low: Int, high: Int) {
  team = starlight()
  (ann, id) = (team.ann, team.ids[name])
  _ = worlds.secretly_either(
    owner: ann,
    outsiders: [team.bo, anonymous()],
    () => ann.post_call(recording(ann, id, :confirmed, low, note: "Tight")),
    () => ann.post_call(recording(ann, id, :confirmed, high, note: "Easy")),
  )

  // An edit is compared with what's saved, so Bo tries one that begins from a right guess.
  guess = Position { answer: :confirmed, ceiling: low, note: "Tight" }
  _ = team.bo.post_call(Server.answers.record(id, Edit.of(guess, Position {})))
  for wanted in ["Ann", "Bo Lund"] { _ = team.bo.post_call(renaming(team.bo, wanted)) }
}

// Only Aurora remains in either world. Bo's Delta leaves when it's asked for 60 in the first, and
// for 40 in the second, so his margin can't come from that round.
test "a liaison can't tell which round priced out their broadcaster" with scenarios {
  set_time_limit(5m)
  two_worlds.run(play, worlds => price_out_in_either_round(edit worlds), except: [
    "POST /_calls/answers/record",
  ])
}

fn price_out_in_either_round(edit worlds: two_worlds.Worlds) {
  (producer, (ann, ann_id), (bo, bo_id)) = (signed_in("admin"), joined("ann"), joined("bo"))
  _ = producer.send(Server.contest.set_terms(Edit.of(Terms {}, Terms { cost: 120 })))
  for (name, ceiling) in [("Aurora", 120), ("Boreal", 0)] {
    id = producer.send(adding(name, liaison_id: ann_id))
    _ = ann.send(recording(ann, id, :confirmed, ceiling))
  }

  coral = producer.send(adding("Coral", liaison_id: ann_id))
  delta = producer.send(adding("Delta", liaison_id: bo_id))
  _ = bo.send(recording(bo, delta, :confirmed, 39))
  _ = worlds.secretly_either(
    owner: ann,
    outsiders: [bo],
    () => ann.post_call(recording(ann, coral, :confirmed, 20)),
    () => ann.post_call(recording(ann, coral, :confirmed, 35)),
  )
}

// Delta's fee is 150 in both worlds. It could pay no more in either, so recording tells Ann
// nothing.
test "a liaison can't tell whether another's fee is paid with a grant" with scenarios {
  set_time_limit(5m)
  two_worlds.run(play, worlds => {
    team = quintet()
    (producer, bo, delta) = (team.producer, team.bo, team.ids["Delta"])
    _ = team.ann.send(recording(team.ann, team.ids["Boreal"], :declined, none))
    _ = worlds.secretly_either(
      owner: producer,
      outsiders: [team.ann, anonymous()],
      () => producer.post_call(granting(delta, 0, 10)),
      () => {
        _ = bo.send(recording(bo, delta, :confirmed, 150))
        producer.post_call(resizing(100, 500))
      },
    )

    expect team.ann.send(Server.answers.dossier(delta)).row.fee == 150
    try_guessing_the_fund(team.ann, delta)
  })
}

test "a liaison with a grant can't tell the fund's size, or others' grants" with scenarios {
  set_time_limit(5m)
  two_worlds.run(play, worlds => {
    team = quintet()
    (producer, delta) = (team.producer, team.ids["Delta"])
    _ = producer.send(granting(delta, 0, 10))
    _ = team.ann.send(recording(team.ann, team.ids["Boreal"], :declined, none))
    _ = worlds.secretly_either(
      owner: producer,
      outsiders: [team.bo],
      () => producer.post_call(granting(team.ids["Boreal"], 0, 90)),
      () => producer.post_call(resizing(100, 500)),
    )

    try_guessing_the_fund(team.bo, delta)
  })
}

// An edit is compared with what's saved, and these are right in one world.
fn try_guessing_the_fund(outsider: TestClient, id: Str) {
  for call in [resizing(100, 0), granting(id, 10, 200)] { _ = outsider.post_call(call) }
  tried = GrantChange { id, label: "Delta", replaces: 10, amount: 200 }
  _ = outsider.post_call(Server.support.save_tried(calls.Seen.of([tried])))
  try_removing_and_renaming(outsider, id)
}

// In the next four, the secret can't change who remains, so every route has to keep it, including
// any that's added later.
test "a liaison can't tell the ceiling of a broadcaster that isn't counted" with scenarios {
  set_time_limit(5m)
  answer = each(Answer.declined, :awaiting)
  two_worlds.run(play, worlds => {
    ((ann, ann_id), (bo, _)) = (joined("ann"), joined("bo"))
    id = signed_in("admin").send(adding("Aurora", liaison_id: ann_id))
    record_either(edit worlds, ann, id, answer, outsider: bo)
    try_removing_and_renaming(bo, id)
  })
}

test "a liaison can't tell what another's broadcaster said earlier, or how often" with scenarios {
  set_time_limit(5m)
  two_worlds.run(play, worlds => {
    ((ann, ann_id), (bo, _)) = (joined("ann"), joined("bo"))
    id = signed_in("admin").send(adding("Aurora", liaison_id: ann_id))
    _ = worlds.secretly(
      owner: ann,
      outsiders: [bo],
      () => ann.post_call(recording(ann, id, :wavering, 700, note: "Tight")),
    )

    _ = ann.send(recording(ann, id, :confirmed, 800))
    try_removing_and_renaming(bo, id)
  })
}

test "a former liaison can't read what they recorded, or what came after" with scenarios {
  set_time_limit(5m)
  is_bos_secret = each(true, false)
  two_worlds.run(play, worlds => {
    (producer, (ann, ann_id), (bo, bo_id)) = (signed_in("admin"), joined("ann"), joined("bo"))
    id = producer.send(adding("Aurora", liaison_id: bo_id))
    _ = bo.send(recording(bo, id, :wavering, 800))
    if is_bos_secret { record_either(edit worlds, bo, id, :confirmed, outsider: bo) }
    hand_over(producer, id, ann_id)
    if not is_bos_secret {
      record_either(edit worlds, ann, id, :confirmed, outsider: bo)
    }

    try_removing_and_renaming(bo, id)
  })
}

test "a demoted producer can't tell a ceiling, though they stay signed in" with scenarios {
  set_time_limit(5m)
  two_worlds.run(play, worlds => {
    (producer, (ann, ann_id)) = (signed_in("admin"), joined("ann"))
    (cy, cy_id) = joined("cy", :producer)
    id = cy.send(adding("Aurora", liaison_id: ann_id))
    record_either(edit worlds, ann, id, :confirmed, outsider: cy)
    producer.send(Server.people.set_role(cy_id, :liaison))
    try_removing_and_renaming(cy, id)
  })
}

fn record_either(
  edit worlds: two_worlds.Worlds,
  liaison: TestClient,
  id: Str,
  answer: Answer,
  outsider: TestClient,
) {
  _ = worlds.secretly_either(
    owner: signed_in("admin"),
    outsiders: [outsider],
    () => liaison.post_call(recording(liaison, id, answer, 700, note: "Tight")),
    () => liaison.post_call(recording(liaison, id, answer, 900, note: "Easy")),
  )
}

// two_worlds can't always make these up. A removal is compared with the number of answers.
fn try_removing_and_renaming(outsider: TestClient, id: Str) {
  seen = calls.Seen.of(Removal { id, name: "Aurora", answer_count: 1 })
  _ = outsider.post_call(Server.broadcasters.remove(seen))
  _ = outsider.post_call(renaming(outsider, "Bo"))
}

const open_to_visitors = "/_calls/account/join /_calls/account/sign_in /_calls/reset/*"

// This is called for each of two users, on one server. If the test can't make an export work, it
// prints a line to add here, and a release waits for that.
fn set_up_users(name: Str) -> Customer {
  ((user, user_id), signed_out, admin) = (joined(name), joined("old-{name}").0, signed_in("admin"))
  expect signed_out.post("/_calls/sign_out", "").status() == 204
  (leaver, leaver_id) = joined("left-{name}", :producer)
  id = admin.send(adding("{name} TV", liaison_id: user_id))
  _ = user.send(recording(user, id, :wavering, 700, note: "A note by {name}"))
  _ = admin.send(resizing(admin.send(Server.support.overview()).size, 1_000))
  _ = admin.send(resizing(1_000, 1_000))  // The test can send this one again.
  _ = admin.send(granting(id, 0, 50))
  Customer {
    people: [user],
    staff: [copy admin],  // They may see every user's data.
    staff_only: [
      "/_calls/people/*", "/_calls/contest/*", "/_calls/what_if/*", "/_calls/broadcasters/*",
      "/_calls/support/*",
    ],
    refused: [(signed_out, "/fees.csv /_calls/* except {open_to_visitors}")],
    leavers: [(leaver, admin.new_call(Server.people.set_disabled(leaver_id, true)))],
  }
}
