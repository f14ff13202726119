import ./helpers/rounds { entering, story }

test "a fee that equals the ceiling is affordable, and one euro more isn't" {
  expect story(run(100, [entering("a", 1, 50), entering("b", 1, 100)])) == ["a 50, b 50"]
  expect story(run(100, [entering("a", 1, 49), entering("b", 1, 100)])) == ["a 50, b 50", "b 100"]
}

test "a grant adds to the ceiling, to the euro" {
  rich = entering("b", 1, 100)
  expect story(run(100, [entering("a", 1, 40, grant: 10), rich])) == ["a 50, b 50"]
  expect story(run(100, [entering("a", 1, 40, grant: 9), rich])) == ["a 50, b 50", "b 100"]
}

test "everyone over their ceiling leaves in the same round, which can price out the next" {
  entrants = [
    entering("a", 1, 10), entering("b", 2, 70), entering("c", 1, 10), entering("d", 2, 120),
    entering("e", 2, 39),
  ]
  expect story(run(120, entrants))
    == ["a 15, b 30, c 15, d 30, e 30", "b 40, d 40, e 40", "b 60, d 60"]
}

test "the chain can end with nobody" {
  expect story(run(100, [entering("a", 1, 40), entering("b", 1, 99)]))
    == ["a 50, b 50", "b 100", ""]
  expect story(run(100, [])) == [""]
}

test "the odd euro can price out the first of two equals" {
  expect story(run(101, [entering("a", 1, 50), entering("b", 1, 101)])) == ["a 51, b 50", "b 101"]
  expect story(run(101, [entering("b", 1, 101), entering("a", 1, 50)])) == ["b 51, a 50"]
}

test "a broadcaster that could pay the whole cost always remains" (
  cost: u8,
  others: List<(Weight, u8)>,
) {
  entrants = others.map(((weight, ceiling)) => entering("other", weight, Int(ceiling)))
  expect run(Int(cost), entrants + [entering("rich", 3, Int(cost))]).fee_of("rich") is not none
}

expect affordable_cost([entering("a", 2, 41), entering("b", 1, 100)]) == 61
expect affordable_cost([]) is none

test "an affordable cost keeps them all, whoever else enters" (
  kept: List<(Weight, u8)>,
  others: List<(Weight, u8)>,
) {
  var entrants = List<Entrant>()
  for i, (weight, ceiling) in others + kept { entrants.push(entering("{i}", weight, Int(ceiling))) }
  to_keep = entrants[others.size..]
  cost = affordable_cost(to_keep) else return
  outcome = run(cost, entrants)
  expect to_keep.all(entrant => outcome.keeps(entrant))
}
