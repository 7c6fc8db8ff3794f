// The terms that a table's claims use. None of this runs. It's what the code is judged against, so
// it has its own numbers and words, even where they look like copies.
part of room

spec fn has_seats(seats: [Seat], riding: Game) -> Bool {
  every name: Name {
    not riding.is_racing(name) or seats.any(seat => seat.name == name)
  }
}

spec fn without_last_computer(seats: [Seat]) -> [Seat] {
  at = seats.find_last_where(seat => seat.client is none) else return seats
  seats[..at] + seats[at + 1..]
}

spec fn Room.held_game(self) -> Game? { @race?.game }

// Whether a game is under way, and this client sits in the seat whose turn it is.
spec fn Room.waits_for(self, client: ClientId) -> Bool {
  @race is some(race)
    and @seats.any(seat => seat.client == client and seat.name == race.game.on_turn())
}

spec fn Room.waits_for_computer(self) -> Bool {
  @race is some(race)
    and @seats.any(seat => seat.is_computer() and seat.name == race.game.on_turn())
}

// Whether the player whose turn it is, if there is one, has a whole turn from now. A computer's
// lasts a second.
spec fn Room.has_fresh_turn(self, now: MonotonicTime) -> Bool {
  if @race is some(race) {
    race.turn_ends == now + if @waits_for_computer() { 1s } else { @turn_time }
  }
}

spec fn Room.doubts_pass(self) -> Bool { @race is some(race) and race.doubts_pass }

spec fn Room.allows(self, client: ClientId, shift: Shift) -> Bool {
  @race is some(race) and @waits_for(client) and race.game.allows(race.game.on_turn(), shift)
}

// Whether this is a true reason to refuse the client's shift.
spec fn Room.may_refuse(self, client: ClientId, shift: Shift, reason: game.Refusal) -> Bool {
  @race is some(race)
    and @seats.any(seat => seat.client == client and race.game.may_refuse(seat.name, shift, reason))
}

// Whether the earlier game has gone on by just this shift, to a whole turn with no pass in doubt.
spec fn Room.has_played(self, earlier: Room, shift: Shift, now: MonotonicTime) -> Bool {
  earlier.race is some(was)
    and @held_game() == after_play(@seats, was.game, shift)
    and @has_fresh_turn(now)
    and not @doubts_pass()
}

// Whether these are the earlier seats, except that this client no longer has a missed turn.
spec fn Room.has_forgiven(self, earlier: [Seat], client: ClientId) -> Bool {
  @seats.size == earlier.size and every at, seat in earlier {
    @seats[at] == if seat.client == client { Seat { ..seat, missed_turns: 0 } } else { seat }
  }
}

// What the table has to read when this client talks.
pub spec fn Room.said_line(self, client: ClientId, remark: Remark) -> [u8] {
  speaker = @seats.first_where(seat => seat.client == client) else return []
  "said: " + speaker.name + ", " + remark + "\n"
}

// Whether nothing differs but the allowance for fast talk.
pub spec fn Room.is_same_table(self, earlier: Room) -> Bool {
  identical(self, Room { ..earlier, talk_allowance: @talk_allowance })
}

// The game that a table has to hold after a move, which is none if the move ended it or left no
// person in it. This and the next three aren't spec functions, because those can't call what edits.
fn settled(seats: [Seat], take moved: Game) -> Game? {
  if moved.is_over() or not has_person_racing(seats, moved) { return none }
  _ = moved.pass_while_stuck()
  moved
}

fn after_play(seats: [Seat], take before: Game, shift: Shift) -> Game? {
  before.play(before.on_turn(), shift) catch _ { return before }
  settled(seats, before)
}

fn after_pass(seats: [Seat], take before: Game) -> Game? {
  _ = before.pass(before.on_turn()) catch _ { return before }
  settled(seats, before)
}

fn after_leaving(seats: [Seat], take before: Game, name: Name) -> Game? {
  if not before.is_racing(name) { return before }
  had_turn = before.on_turn() == name
  _ = before.abandon(name)
  if not has_person_racing(seats, before) { return none }
  if had_turn or before.is_over() { settled(seats, before) } else { before }
}

// Of two passes in a row from one player, one at most is taken.
pub fn doubled_pass_counts_once(
  edit room: Room,
  client: ClientId,
  now: MonotonicTime,
) -> ProofOnly<Bool> fails nothing {
  proved require room.has_client(client)
  claim result

  var mail = Mail()
  spec before = room.held_game()
  room.pass(edit mail, client, now) catch _ {}
  spec between = room.held_game()
  room.pass(edit mail, client, now) catch _ {}
  proof_only(between == before or room.held_game() == between)
}
