import ./helpers/playground { network_of }

test "an overtaking is announced once, and a newcomer overtakes nobody" {
  network = network_of(["Ada 1-0 Ben", "Ada 0-1 Ben", "Ada 0-1 Ben", "Ada 0-1 Ben", "Cy 3-0 Ada"])
  expect announce(network, 0, 5, Display {}).join("\n") == """
    Match 1, Bike Sheds
      Now in service: Ada and Ben.
    Match 2, Wet Paint
      No overtaking. Good service on all lines.
    Match 3, Lost Property
      Ben has overtaken Ada. Expect severe delays on the Ada line.
    Match 4, Hopscotch Cross
      No overtaking. Good service on all lines.
    Match 5, Jumpers End
      Now in service: Cy.
    """
}

test "nobody overtakes on the friend's goals" {
  network = network_of(["Ada 3-0 Ben", "Ada 3-0 Ben", "Ada 0-9 Ben"])
  expect notices(network, 2) == ["Nobody made an unscheduled stop. Nothing to see."]
}

expect overtakings([0, 1, 2], [30, 20, 10], [10, 20, 30])
  == [Overtaking { climber: 2, passed: [1, 0] }, Overtaking { climber: 1, passed: [0] }]

test "a tenth of a goal is enough to overtake, even from level, but drawing level isn't" {
  expect overtakings([0, 1], [each(9, 10), 10], [11, 10])
    == [Overtaking { climber: 0, passed: [1] }]
  expect overtakings([0, 1], [9, 10], [10, 10]) == []
  expect overtakings([0, 1], [11, 10], [30, 10]) == []
}
