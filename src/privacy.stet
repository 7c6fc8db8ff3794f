// Proves that nothing a Game answers a player depends on the cards in anyone else's hand. Each
// proof compares two games that look the same to that player. A method that reads
// cards has to be listed in main.stet, and then needs a proof here. Nothing calls this code.
//
// `play_out` only makes the moves that are covered here, so it shows no more than they would.
part of game

// A game with the other players' cards left out.
spec data Sight {
  racing: List<SeenRider>,
  finished: List<Name>,
  abandoned: List<Name>,
  roads: List<Road>,
  gear: Gear,
  passes: Int,
}

spec data SeenRider { name: Name, hand_size: Int, hand: List<Teeth> }

spec fn Rider.seen_by(self, viewer: Name) -> SeenRider {
  SeenRider {
    name: @name,
    hand_size: @hand.size(),
    hand: if @name == viewer { @hand.cards() } else { [] },
  }
}

spec fn Game.seen_by(self, viewer: Name) -> Sight {
  Sight {
    racing: @racing.map(rider => rider.seen_by(viewer)),
    finished: @finished,
    abandoned: @abandoned,
    roads: @roads,
    gear: @gear,
    passes: @passes,
  }
}

// Whatever cards the others hold, a player's view is the same.
pub proof fn other_hands_are_hidden(a: Game, b: Game, name: Name) {
  require a.gear == b.gear, a.roads[0] == b.roads[0], a.roads[1] == b.roads[1]
  require a.racing.size == b.racing.size
  require every at, rider in a.racing {
    other = b.racing[at]
    rider.name == other.name
      and rider.hand.size() == other.hand.size()
      and (rider.name != name or rider.hand == other.hand)
  }

  claim a.view(name) == b.view(name)
}

// So are their shifts, and all that the whole table is told.
pub proof fn answers_hide_hands(a: Game, b: Game, viewer: Name) {
  require a.seen_by(viewer) == b.seen_by(viewer)

  claim a.view(viewer) == b.view(viewer) and a.shifts(viewer) == b.shifts(viewer)
  claim a.on_turn() == b.on_turn() and a.is_over() == b.is_over()
  claim a.road() == b.road() and a.route() == b.route() and a.ranking() == b.ranking()
  claim every name: Name { a.is_racing(name) == b.is_racing(name) }

  other_hands_are_hidden(a, b, viewer)
}

// A computer's choice depends on nothing but its hand, the gear and the slope.
pub proof fn computers_see_only_their_hands(a: Game, b: Game) {
  require a.offers_shift(), b.offers_shift()
  require a.racing[0].hand == b.racing[0].hand
  require a.gear == b.gear, a.roads[0].slope == b.roads[0].slope

  claim a.computer_shift() == b.computer_shift()
}

type Outcome<T> = accepted(T) | refused(Refusal)

fn outcome<T>(move: fn() -> T fails Refusal) -> Outcome<T> {
  :accepted(move() catch reason { return :refused(reason) })
}

// The viewer's own play is accepted in both games, or refused for the same reason. Someone else's
// shows no more than the cards that it puts on the table.
pub fn play_hides_hands(
  edit a: Game,
  edit b: Game,
  viewer: Name,
  name: Name,
  shift: Shift,
) -> ProofOnly<Bool> fails nothing {
  proved require a.seen_by(viewer) == b.seen_by(viewer)
  claim result

  prove a.racing.size == b.racing.size
  prove every at, rider in a.racing { rider.seen_by(viewer) == b.racing[at].seen_by(viewer) }
  prove a.racing[0].seen_by(viewer) == b.racing[0].seen_by(viewer)
  one = outcome(() => a.play(name, shift))
  other = outcome(() => b.play(name, shift))
  if name != viewer and (one is :refused(_) or other is :refused(_)) { return proof_only(true) }
  prove one == other
  prove a.racing.size == b.racing.size
  prove a.finished == b.finished
    and a.abandoned == b.abandoned
    and a.roads == b.roads
    and a.gear == b.gear
    and a.passes == b.passes
  prove every at, rider in a.racing { rider.seen_by(viewer) == b.racing[at].seen_by(viewer) }
  proof_only(one == other and a.seen_by(viewer) == b.seen_by(viewer))
}

pub fn pass_hides_hands(edit a: Game, edit b: Game, viewer: Name, name: Name) -> ProofOnly<Bool>
    fails nothing {
  proved require a.seen_by(viewer) == b.seen_by(viewer)
  claim result

  one = outcome(() => a.pass(name))
  other = outcome(() => b.pass(name))
  proof_only(one == other and a.seen_by(viewer) == b.seen_by(viewer))
}

pub fn leaving_hides_hands(edit a: Game, edit b: Game, viewer: Name, name: Name) -> ProofOnly<Bool>
    fails nothing {
  proved require a.seen_by(viewer) == b.seen_by(viewer)
  claim result

  prove a.racing.size == b.racing.size
  prove every at, rider in a.racing { rider.seen_by(viewer) == b.racing[at].seen_by(viewer) }
  prove a.racing.find_where(rider => rider.name == name)
    == b.racing.find_where(rider => rider.name == name)
  one = a.abandon(name)
  other = b.abandon(name)
  prove one == other
  prove a.finished == b.finished
    and a.abandoned == b.abandoned
    and a.roads == b.roads
    and a.gear == b.gear
    and a.passes == b.passes
  prove every at, rider in a.racing { rider.seen_by(viewer) == b.racing[at].seen_by(viewer) }
  proof_only(one == other and a.seen_by(viewer) == b.seen_by(viewer))
}

// The table does learn who had no shift, from how many passes the server makes. That's all it
// learns.
pub fn forced_passes_hide_hands(edit a: Game, edit b: Game, viewer: Name) -> ProofOnly<Bool>
    fails nothing {
  proved require a.seen_by(viewer) == b.seen_by(viewer)
  claim result

  one = a.pass_while_stuck()
  other = b.pass_while_stuck()
  proof_only(one.size != other.size or (one == other and a.seen_by(viewer) == b.seen_by(viewer)))
}

spec fn Sight.after_pass(self) -> Sight {
  opaque
  if @racing.size < 2 or @roads.size < 2 { return self }
  if @passes + 1 == @racing.size {
    Sight { ..self, roads: @roads[1..] + [@roads[0]], gear: @roads[1].start(), passes: 0 }
  } else {
    Sight { ..self, racing: @racing[1..] + [@racing[0]], passes: @passes + 1 }
  }
}

spec fn Sight.after_passes(self, count: Int) -> Sight {
  if count <= 0 { self } else { @after_passes(count - 1).after_pass() }
}

// What is announced when the server makes this many passes in a row.
spec fn Sight.forced_passes(self, count: Int) -> [ForcedPass] {
  if count <= 0 { return [] }
  Sight { racing, roads, passes, .. } = @after_passes(count - 1)
  if racing.size < 2 or roads.size < 3 { return [] }
  route = Route { road: roads[1], next: roads[2] }
  last = ForcedPass {
    name: racing[0].name,
    new_route: if passes + 1 == racing.size { route } else { none },
  }

  @forced_passes(count - 1) + [last]
}
