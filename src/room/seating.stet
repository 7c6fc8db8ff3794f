// Who sits at a table, and what happens when they come and go.
part of room

const computer_names: List<Name> = ["bot1", "bot2", "bot3", "bot4", "bot5", "bot6"]

// Everyone hears of a join, so an endless run of them would fill a slow reader's outbox. The table
// keeps the count, since a stranger could use a new connection each time.
const join_limit = BucketLimit { n: 2, per: 1s, burst: 30 }

pub fn Room.join(edit self, edit mail: Mail, client: ClientId, name: Name, now: MonotonicTime)
    fails Refusal {
  require not @has_client(client)
  claim never panics
  spec is_taken = (old @seats).any(seat => seat.name == name)
  spec is_busy = (old @joins_left).remaining(join_limit, now) < 1
  spec has_six_people = old @seats.size == 6 and (old @seats).all(seat => not seat.is_computer())
  claim succeeds == (old @race is none and not has_six_people and not is_taken and not is_busy)
  claim if succeeds {
    staying = if old @seats.size == 6 { without_last_computer(old @seats) } else { old @seats }
    @seats == staying + [Seat { client, name }] and @race is none
  }

  claim if fails Refusal(reason) {
    identical(self, old self) and match reason {
      :game_running => @race is not none
      :table_full => has_six_people
      :name_taken => is_taken
      :too_busy => is_busy
      :too_few_players | :no_game | :no_computer | :new_road => false
    }
  }

  if @race is not none { fail Refusal.game_running }
  is_full = @seats.size >= max_players
  if is_full and @last_computer() is none { fail Refusal.table_full }
  if @has_name(name) { fail Refusal.name_taken }
  @count_join(now)
  if is_full { @remove_computer(edit mail) }
  @seats.push(Seat { client, name })
  @announce_join(edit mail, name)
  if @seats.size < min_players { mail.tell(client, words.bot_hint) }
}

pub fn Room.add_computer(edit self, edit mail: Mail, now: MonotonicTime) fails Refusal {
  require not @is_empty()
  claim never panics
  spec is_busy = (old @joins_left).remaining(join_limit, now) < 1
  claim succeeds == (old @race is none and old @seats.size < 6 and not is_busy)
  claim if succeeds {
    @seats == old @seats + [Seat { client: none, name: (old self).free_name() }] and @race is none
  }

  claim if fails Refusal(reason) {
    identical(self, old self) and match reason {
      :game_running => @race is not none
      :table_full => @seats.size == 6
      :too_busy => is_busy
      :name_taken | :too_few_players | :no_game | :no_computer | :new_road => false
    }
  }

  if @race is not none { fail Refusal.game_running }
  if @seats.size >= max_players { fail Refusal.table_full }
  name = @free_name()
  @count_join(now)
  @seats.push(Seat { client: none, name })
  @announce_join(edit mail, name)
}

pub fn Room.remove_computer(edit self, edit mail: Mail) fails Refusal {
  claim never panics
  claim succeeds == (old @race is none and (old @seats).any(seat => seat.is_computer()))
  claim if succeeds {
    @seats == without_last_computer(old @seats) and @race is none
  }

  claim if fails Refusal(reason) {
    identical(self, old self) and reason == if @race is none { :no_computer } else { :game_running }
  }

  if @race is not none { fail Refusal.game_running }
  gone = @seats.remove(@last_computer() else fail Refusal.no_computer)
  @announce(edit mail, "{words.left(gone.name)}\n{@roll_call()}")
}

pub fn Room.leave(edit self, edit mail: Mail, client: ClientId, now: MonotonicTime) {
  require @has_client(client)
  claim never panics
  claim terminates
  spec is_last_person = (old @seats).all(seat => seat.is_computer() or seat.client == client)
  claim if is_last_person { @is_empty() and @race is none }
  claim is_last_person or @seats == (old @seats).filter(seat => seat.client != client)
  claim if (old self).waits_for(client) { @has_fresh_turn(now) and not @doubts_pass() }
  spec leaver = (old @seats)[(old self).seat_of(client)].name
  claim is_last_person
    or @held_game()
      == if old @race is some(was) { after_leaving(@seats, was.game, leaver) } else { none }

  // Anyone else's leaving neither takes the turn from its player nor changes their deadline.
  claim if old @race is some(was) and @race is some(race) and not (old self).waits_for(client) {
    race.game.on_turn() == was.game.on_turn()
      and race.turn_ends == was.turn_ends
      and race.doubts_pass == was.doubts_pass
  }

  at = @seat_of(client)
  name = @seats[at].name
  @announce(edit mail, words.left(name))
  race = @race.take()
  @seats.remove(at)
  if @seats.all(seat => seat.is_computer()) { return @seats.clear() }
  @announce(edit mail, @roll_call())
  Race { game: before, turn_ends, doubts_pass } = race else return

  var after = copy before.value
  has_dropped = after.is_racing(name) and after.abandon(name)
  goes_on = not after.is_over() and has_person_racing(@seats, after)

  // The new road has to be announced before its first turn. But if only computers are left to ride
  // it, they finish at once, and the table is told just their places.
  if has_dropped and goes_on { @announce(edit mail, words.dropped_chain(after.route())) }
  if before.on_turn() == name or not goes_on { return @advance(edit mail, after, now) }

  // It's someone else's turn, which carries on as it was.
  prove has_seats(@seats, after)  // Without this, the proof needs the longer search.
  @race = Race { game: Frozen.of(after), turn_ends, doubts_pass }
}

fn Room.last_computer(self) -> Int? { @seats.find_last_where(seat => seat.is_computer()) }

fn Room.has_name(self, name: Name) -> Bool { @seats.any(seat => seat.name == name) }

fn Room.free_name(self) -> Name {
  computer_names.first_where(name => not @has_name(name)) else panic("a free seat has a free name")
}

fn Room.count_join(edit self, now: MonotonicTime) fails Refusal {
  if @joins_left.remaining(join_limit, now) < 1 { fail Refusal.too_busy }
  _ = @joins_left.try_take(join_limit, now)
}

fn Room.announce_join(self, edit mail: Mail, name: Name) {
  @announce(edit mail, "{words.joined(name)}\n{@roll_call()}")
  if @seats.size >= min_players { @announce(edit mail, words.ready) }
}
