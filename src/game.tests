pub const everyone: List<Name> = ["ann", "bob", "cy", "di", "ed", "flo"]

pub type Players = Int where 3 <= it <= 6

// A game at the start of the first road, in which these riders hold these hands. Any who are left
// over have finished.
pub fn rigged(names: [Name], hands: [List<Teeth>], take roads: List<Road>) -> Game {
  require 1 <= hands.size <= 6, hands.all(cards => not cards.is_empty())

  racing = List.filled_by(hands.size, at => Rider { name: names[at], hand: Hand(hands[at]) })
  Game { racing, finished: names[hands.size..], gear: roads[0].start(), roads }
}

// A game on Mill Lane, downhill from 20/20, with ann to play. Chapel Hill comes next.
fn with_hands(hands: [List<Teeth>]) -> Game {
  first: List<Road> = [:mill_lane, :chapel_hill]
  rigged(everyone[..hands.size], hands, first + Road.all.filter(road => not first.has(road)))
}

test "six players share out the whole deck" (seed: Int) {
  game = deal(everyone, seed)
  expect game.ranking().sorted() == everyone
  expect game.racing.all(rider => rider.hand.size() == 10)
  cards = game.racing.flat_map(rider => copy rider.hand.cards())
  for size in gear.sizes { expect cards.count(card => card == size) == 5 }
  expect game.roads.size == 12 and Road.all.all(road => game.roads.has(road))
}

test "anyone may be drawn to lead, on any road" {
  games = List.filled_by(200, seed => deal(everyone[..3], seed))
  expect everyone[..3].all(name => games.any(game => game.on_turn() == name))
  expect Road.all.all(road => games.any(game => game.road() == road))
}

test "a refused play changes nothing" {
  start = with_hands([[18, 22, 22, 30], [24], [26]])
  var game = copy start
  expect game.play("bob", :front(24)) fails :not_your_turn
  expect game.pass("bob") fails :not_your_turn
  expect game.play("ann", :both(24, 18)) fails :not_in_hand
  expect game.play("ann", :both(22, 22)) fails :illegal(:same_ratio)
  expect game.play("ann", :both(30, 18)) fails :illegal(:jump_too_far)
  expect game == start
}

test "a pass isn't final, and the chain drops when everyone passes in a row" {
  var game = with_hands([[10, 24], [10, 22], [10, 30]])
  expect not game.pass("ann")
  game.play("bob", :front(22))
  expect not game.pass("cy")
  game.play("ann", :front(24))
  expect not game.pass("bob")
  expect not game.pass("cy")
  expect game.pass("ann")
  expect game.on_turn() == "ann"
  expect game.road() == :chapel_hill and game.gear == Gear { front: 24, rear: 14 }
}

test "players rank as their hands empty, and the game ends with one left" {
  var game = with_hands([[10, 22], [18, 24], [26]])
  game.play("ann", :front(22))
  game.play("bob", :both(24, 18))
  expect not game.is_over()
  game.play("cy", :front(26))
  expect game.is_over()
  expect game.ranking() == ["bob", "cy", "ann"]
  expect game.pass("ann") fails :not_your_turn
}

test "leaving ranks below all who stayed, and can't beat a player who finished" {
  var game = with_hands([[22], [24], [26], [28]])
  game.play("ann", :front(22))
  expect not game.abandon("cy")
  expect game.on_turn() == "bob"
  expect not game.abandon("bob")
  expect game.is_over()
  expect game.ranking() == ["ann", "di", "bob", "cy"]
}

test "the pass of a player who leaves doesn't count for someone else" {
  var game = with_hands([[22], [24], [26], [28]])
  expect not game.pass("ann")
  expect not game.pass("bob")
  expect not game.abandon("ann")
  expect not game.pass("cy")
  expect game.pass("di")
}

test "the chain drops when the only player who hasn't passed leaves, and the last to pass leads" {
  var game = with_hands([[22], [24], [26]])
  expect not game.pass("ann")
  expect not game.pass("bob")
  expect game.abandon("cy")
  expect game.on_turn() == "bob" and game.road() == :chapel_hill
}

test "the server passes for riders with no shift, over as many roads as it takes" {
  var game = with_hands([[32], [32], [32]])
  forced = game.pass_while_stuck()
  expect forced[..4] == [
    ForcedPass { name: "ann", new_route: none },
    ForcedPass { name: "bob", new_route: none },
    ForcedPass { name: "cy", new_route: Route { road: :chapel_hill, next: :summit_drop } },
    ForcedPass { name: "cy", new_route: none },
  ]

  expect forced.size == 6 * 3 and game.road() == :harbor_dash
  expect game.pass_while_stuck() == []
}

test "a computer makes the same choice, whatever the others hold" (one: Teeth, other: Teeth) {
  game = with_hands([[12, 18, 26, 28], [one], [one, other]])
  expect game.shifts("ann") == [:front(26), :rear(18), :both(26, 18)]
  expect game.computer_shift() == :both(26, 18)
}

test "playing out a game makes the computer's choices, and passes for those with no shift" {
  var game = with_hands([[10], [18, 26], [16]])
  game.play_out()
  expect game.is_over() and game.ranking() == ["bob", "cy", "ann"]
  expect game.gear == Gear { front: 26, rear: 16 }
}

test "a view has the player's own cards, and only the number of the others'" {
  var game = with_hands([[22], [12, 24], [26, 28, 30]])
  game.play("ann", :front(22))
  expect game.view("cy") == View {
    route: Route { road: :mill_lane, next: :chapel_hill },
    gear: Gear { front: 22, rear: 20 },
    hand_sizes: [("bob", 2), ("cy", 3)],
    hand: [26, 28, 30],
  }

  expect game.view("ann").hand == []
}

test "a game ends if everyone plays when they can" (players: Players, seed: Int) {
  var game = deal(everyone[..players], seed), rng = random.new(seed), passes = 0
  while not game.is_over() {
    name = game.on_turn()
    if rng.choice(game.shifts(name)) is some(shift) {
      game.play(name, shift)
      passes = 0
    } else {
      _ = game.pass(name)
      passes += 1
      expect passes <= 13 * players  // This road, and then once round the deck.
    }
  }

  expect game.ranking().sorted() == everyone[..players]
}

type Step = shift(u8) | pass | leave(u8)

// The model keeps the seats in a fixed ring, and remembers by name who has passed, in order.
test "turns, dropped chains and places agree with a plain model" (seed: Int, steps: List<Step>) {
  var game = deal(everyone, seed)
  ring = game.ranking()
  var turn = 0, passed = List<Name>(), cards = Map.of(ring, name => (name, 10))
  var places = Map<Name, Int>(), best = 0, worst = 5
  for step in steps {
    name = ring[turn]
    var dropped = false, has_moved = true
    match step {
      :shift(pick) => {
        shifts = game.shifts(name)
        if shifts.is_empty() { continue }
        shift = shifts[Int(pick) % shifts.size]
        game.play(name, shift)
        passed = []
        cards[name] -= if shift is :both(_, _) { 2 } else { 1 }
        if cards[name] == 0 {
          places[name] = best
          best += 1
        }
      }
      :pass => {
        dropped = game.pass(name)
        passed.push(name)
      }
      :leave(pick) => {
        leaver = ring[pick % 6]
        if places.has(leaver) { continue }
        dropped = game.abandon(leaver)
        passed.retain(each => each != leaver)
        places[leaver] = worst
        worst -= 1
        has_moved = false
      }
    }

    expect game.is_over() == (best == worst)
    for placed, place in places { expect game.ranking()[place] == placed }
    if game.is_over() { return }

    expect dropped == ring.all(each => places.has(each) or passed.has(each))
    if dropped {
      turn = ring.find(passed[passed.size - 1]) else panic("everyone is in the ring")
      passed = []
    } else if has_moved {
      turn = (turn + 1) % 6
    }

    while places.has(ring[turn]) { turn = (turn + 1) % 6 }
    expect game.on_turn() == ring[turn]
  }
}
