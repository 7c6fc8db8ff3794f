// One table of players. What it has to say goes into the caller's Mail.
part room/seating, room/moves, room/timers, room/telling, room/spec

import rate_limit { Bucket, BucketLimit }
import ./command { Name, Remark }
import ./game { Game, View, max_players, min_players }
import ./gear { Shift }
import ./letters { ClientId, Mail, text_for }
import ./pace { TalkAllowance }
import ./words

pub type Refusal =
  | name_taken
  | table_full
  | too_busy
  | too_few_players
  | game_running
  | no_game
  | no_computer
  | new_road

// A computer's seat has no client.
data Seat { client: ClientId?, name: Name, missed_turns: Size = 0 }

fn Seat.is_computer(self) -> Bool { @client is none }

// A game that is under way, and its current turn.
data Race {
  game: Frozen<Game>,  // Each command copies its table, and only a move needs to copy this.
  turn_ends: MonotonicTime,
  // The next pass may have been meant for the last road, so it's refused.
  doubts_pass: Bool = false,
}

pub type Room {
  name: Name,
  turn_time: Duration,
  joins_left: Bucket,
  pub talk_allowance: TalkAllowance,
  seats: List<Seat> = [],  // in the order that they were taken
  race: Race? = none,
}
  claim @seats.size <= max_players
  claim @seats.all_distinct(seat => seat.name)
  claim every at, seat in @seats {
    every earlier in 0..at { seat.is_computer() or @seats[earlier].client != seat.client }
  }
  claim every seat in @seats {
    seat.missed_turns < if seat.is_computer() { 1 } else { 2 }
  }
  // Computers never keep a table that has no person.
  claim @seats.is_empty() or @seats.any(seat => not seat.is_computer())
  // Everyone who is still racing has a seat, and the table only waits for someone who has a shift.
  claim if @race is some(race) { has_seats(@seats, race.game) and race.game.offers_shift() }
  // Nobody is kept waiting while only computers race.
  claim if @race is some(race) { has_person_racing(@seats, race.game) }

pub fn Room.new(name: Name, turn_time: Duration, now: MonotonicTime) -> Room {
  Room {
    name,
    turn_time,
    joins_left: Bucket.full(join_limit, now),
    talk_allowance: TalkAllowance(now),
  }
}

pub fn Room.is_empty(self) -> Bool { @seats.is_empty() }

pub fn Room.has_client(self, client: ClientId) -> Bool { @seats.any(seat => seat.client == client) }

pub fn Room.people(self) -> List<ClientId> { @seats.filter_map(seat => seat.client) }

fn Room.seat_of(self, client: ClientId) -> Int {
  @seats.find_where(seat => seat.client == client) else panic("the client sits elsewhere")
}

fn Room.seat_on_turn(self, riding: Game) -> Int {
  @seats.find_where(seat => seat.name == riding.on_turn()) else panic("a rider has a seat")
}

fn has_person_racing(seats: [Seat], riding: Game) -> Bool {
  seats.any(seat => not seat.is_computer() and riding.is_racing(seat.name))
}
