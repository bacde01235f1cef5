import ./draft { Draft }
import ./season

test "the captain takes the best child or the friend, never without warning, at any stage" {
  network = Network(season.make_up(7, "Nobody").reports, "Nobody")
  children = network.ranked().filter(player => player != :friend)
  var rounds = Set<Int>(), rng = random.new(1)
  for _ in 0..100 {
    rival = Captain(edit rng)
    var picking = Draft(network.players())
    while picking.waiting.has(:friend) {
      was_tempted = rival.is_tempted(network, picking.waiting)
      left = children.filter(player => picking.waiting.has(player))
      picking.pick(left[0])
      choice = rival.choose(network, picking.waiting) else panic("the friend is waiting")
      expect if choice == :friend { was_tempted } else { choice == left[1] }
      picking.pick(choice)
    }

    rounds.add(picking.theirs.size)
  }

  expect rounds.keys().sorted() == [1, 2, 3, 4, 5]
}
