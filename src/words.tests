const view = View {
  route: Route { road: :chapel_hill, next: :pine_run },
  gear: Gear { front: 24, rear: 14 },
  hand_sizes: [("bob", 2), ("cy", 7), ("ann", 1)],
  hand: [16, 22],
}

expect route(view.route) == "road: Chapel Hill, uphill. Then comes Pine Run, downhill"
expect turn(view) == "turn: bob, to go lower than 24/14 (1.714)"

test "a pass that drops the chain is followed by the new road" {
  passes = [
    ForcedPass { name: "ann", new_route: view.route },
    ForcedPass { name: "ann", new_route: none },
  ]

  expect forced_passes(passes) == """
    passed: ann, who has no shift
    dropped: everyone has passed, and the chain comes off
    road: Chapel Hill, uphill. Then comes Pine Run, downhill
    passed: ann, who has no shift
    """
}

test "a prompt lists each shift as it's typed, with the gear that it makes" {
  expect prompt(view, [:front(22), :rear(16), :both(22, 16)], 90s) == """
    cards: bob 2, cy 7, ann 1
    hand: 16 22
    shift: front 22    22/14 (1.571)
    shift: rear 16     24/16 (1.500)
    shift: both 22 16  22/16 (1.375)
    go: type one of those shifts, or pass, within 90s
    """
}
