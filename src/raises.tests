import ./helpers/rounds { entering, story }

test "a raise covers the highest fee of any round, even if that isn't the last" {
  entrants = [
    entering("a", 1, 0),
    entering("b", 1, 9),
    entering("c", 1, 0),
    entering("d", 4, 9),
    entering("e", 4, 1, grant: 1),
  ]
  raised = smallest(7, entrants, ["b", "c", "d", "e"])
  expect raised.map(entrant => entrant.grant) == [0, 0, 1, 0, 2]
  expect story(cascade.run(7, raised)) == ["a 1, b 1, c 1, d 2, e 2", "b 1, c 0, d 3, e 3"]
}
