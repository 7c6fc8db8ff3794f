// What a table does when a turn's time is up.
part of room

const max_missed_turns = 2  // in a row, after which a player loses their seat

const computer_pause = 1s  // It has to play after half a second, and within two.

// When this client's turn ends, or none if it isn't their turn.
pub fn Room.deadline_of(self, client: ClientId) -> MonotonicTime? {
  race = try @race
  if @seats[@seat_on_turn(race.game)].client == client { race.turn_ends } else { none }
}

pub fn Room.is_move_due(self, now: MonotonicTime) -> Bool {
  @race is some(race) and race.turn_ends <= now
}

pub fn Room.is_computer_due(self, now: MonotonicTime) -> Bool {
  claim result == (@is_move_due(now) and @waits_for_computer())

  @is_move_due(now) and @race is some(race) and @seats[@seat_on_turn(race.game)].is_computer()
}

// Plays for a computer whose pause is over, or passes for a person whose time has run out. If
// they've missed too many turns, it returns them instead, for the caller to unseat.
pub fn Room.move_if_due(edit self, edit mail: Mail, now: MonotonicTime) -> ClientId? {
  claim never panics
  claim terminates
  spec is_late = old @race is some(race) and race.turn_ends <= now
  claim if not is_late { result is none and identical(self, old self) }

  spec is_computer = (old self).waits_for_computer()
  claim if is_late and result is none and old @race is some(was) {
    @held_game()
      == if is_computer {
        after_play(@seats, was.game, was.game.computer_shift())
      } else {
        after_pass(@seats, was.game)
      }
  }

  claim if is_late and is_computer {
    result is none and @seats == old @seats and @has_fresh_turn(now) and not @doubts_pass()
  }

  // A person's late turn is always counted, and only against them.
  claim if is_late and not is_computer {
    @seats.size == old @seats.size and every at, seat in old @seats {
      if not (seat.client is some(sitter) and (old self).waits_for(sitter)) {
        @seats[at] == seat
      } else if seat.missed_turns == 0 {
        result is none
          and @seats[at] == Seat { ..seat, missed_turns: 1 }
          and @has_fresh_turn(now)
          and @doubts_pass() == (seat.client is some(sitter) and @waits_for(sitter))
      } else {
        result == seat.client and identical(self, old self)
      }
    }
  }

  race = copy @race else return none
  if not @is_move_due(now) { return none }
  at = @seat_on_turn(race.game)
  if @seats[at].is_computer() {
    @move_computer(edit mail, race.game, now)
    return none
  }

  Seat { client, name, missed_turns } = @seats[at]
  if missed_turns + 1 >= max_missed_turns {
    @announce(edit mail, words.away(name, max_missed_turns))
    return client
  }

  @seats[at].missed_turns += 1
  @pass_for(edit mail, name, words.ran_out_of_time(name), now) catch _ {
    panic("the player whose turn it is may pass")
  }

  none
}

// A computer's shift is judged and announced by the same code as a person's.
fn Room.move_computer(edit self, edit mail: Mail, riding: Game, now: MonotonicTime) {
  proved require riding.offers_shift()

  @play_for(edit mail, riding.on_turn(), riding.computer_shift(), now) catch _ {
    panic("a computer chooses a legal shift")
  }
}
