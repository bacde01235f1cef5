import ./helpers/playground { network_of }

test "the friend is ranked with the children, and equals share a rank" {
  network = network_of(["Ada 0-1 Ben Cy", "Ada 3-0 Ben Cy", "Ada 1-2 Ben Cy"])
  expect draw(network, Display {}).join("\n") == """
       Line    P  W  D  L  Worth
    1  Nobody  1  1  0  0    4.0  ┄┄┄┄┄┄┄┄┄┄┄┄┄┄┄┄┄┄┄┄┄┄┄┄┄┄┄┄┄┄┄┄○
    2  Ada     3  1  0  2    1.0  ────────●
    2  Ben     3  2  0  1    1.0  ────────●
    2  Cy      3  2  0  1    1.0  ────────●
    Worth is the goals that a player adds to a side.
    Nobody played in 1 of 3 matches, and is worth 4.0 goals.
    """
}

test "without an upset, the friend isn't ranked" {
  expect draw(network_of(["Ada 6-0 Ben"]), Display {})[2..] == [
    "2  Ben   1  0  0  1   -1.0  ●",
    "Worth is the goals that a player adds to a side.",
    "No upsets. No sign of Nobody.",
  ]
}
