// The deal, plays and passes. Each is made on a copy of the game, which `advance` puts back once
// someone has a choice to make.
part of room

pub fn Room.start(edit self, edit mail: Mail, seed: Int, now: MonotonicTime) fails Refusal {
  claim never panics
  claim terminates
  claim succeeds == (old @race is none and old @seats.size >= 3)
  claim if succeeds {
    @race is not none and @has_fresh_turn(now) and not @doubts_pass()
  }

  claim if succeeds {
    @seats == (old @seats).map(seat => Seat { ..seat, missed_turns: 0 })
  }

  claim if succeeds {
    @held_game() == settled(@seats, game.deal(@seats.map(seat => seat.name), seed))
  }

  claim if fails Refusal(reason) {
    identical(self, old self)
      and reason == if @race is none { :too_few_players } else { :game_running }
  }

  if @race is not none { fail Refusal.game_running }
  if @seats.size < min_players { fail Refusal.too_few_players }
  for edit seat in @seats { seat.missed_turns = 0 }
  dealt = game.deal(@seats.map(seat => seat.name), seed)
  prove @seats.any(seat => not seat.is_computer())
  prove has_person_racing(@seats, dealt)
  @announce(edit mail, words.order_of_play(dealt))
  @show_each(edit mail, dealt, words.hand)
  @announce(edit mail, words.route(dealt.route()))
  @advance(edit mail, dealt, now)
}

pub fn Room.play(edit self, edit mail: Mail, client: ClientId, shift: Shift, now: MonotonicTime) {
  require @has_client(client)
  claim never panics
  claim terminates
  claim succeeds == (old self).allows(client, shift)
  claim if succeeds {
    @has_played(old self, shift, now) and @has_forgiven(old @seats, client)
  }

  claim if fails { identical(self, old self) and mail == old mail }
  claim if fails Refusal(reason) { reason is :no_game and @race is none }
  claim if fails game.Refusal(reason) { @may_refuse(client, shift, reason) }

  // Trying a shift tells whether a hand holds its cards, so only a player's own is ever tried.
  claim never uses Game.play except [Room.play_for]
  claim before Room.play_for(_, _, player, tried, _) {
    tried == shift and (old @seats).any(seat => seat.client == client and seat.name == player)
  }

  at = @seat_of(client)
  @play_for(edit mail, @seats[at].name, shift, now)
  @seats[at].missed_turns = 0
}

// A pass that's in doubt is refused, which settles the doubt. No other refusal changes anything.
pub fn Room.pass(edit self, edit mail: Mail, client: ClientId, now: MonotonicTime) {
  require @has_client(client)
  claim never panics
  claim terminates
  spec has_turn = (old self).waits_for(client)
  claim succeeds == (has_turn and not (old self).doubts_pass())
  claim if succeeds and old @race is some(was) {
    @held_game() == after_pass(@seats, was.game)
      and @has_fresh_turn(now)
      and @has_forgiven(old @seats, client)
      and @doubts_pass() == @waits_for(client)
  }

  claim if fails { mail == old mail }
  claim if fails and has_turn and old @race is some(was) {
    identical(self, Room { ..old self, race: Race { ..was, doubts_pass: false } })
  }

  claim if not has_turn { identical(self, old self) }
  claim if fails Refusal(reason) {
    if has_turn { reason is :new_road } else { reason is :no_game and @race is none }
  }

  claim if fails game.Refusal(reason) {
    reason is :not_your_turn and @race is not none and not has_turn
  }

  at = @seat_of(client)
  name = @seats[at].name
  if edit @race is some(race) and race.doubts_pass and race.game.on_turn() == name {
    race.doubts_pass = false
    fail Refusal.new_road
  }

  @pass_for(edit mail, name, words.passed(name), now)
  @seats[at].missed_turns = 0
}

fn Room.running(self) -> read Game fails Refusal { (@race else fail Refusal.no_game).game }

fn Room.play_for(edit self, edit mail: Mail, name: Name, shift: Shift, now: MonotonicTime) {
  // Any other play is a computer's own choice, as they finish the game.
  claim never uses Game.computer_shift except [Game.play_out]
  claim before Game.play(riding, player, tried) {
    (player == name and tried == shift)
      or (riding.offers_shift() and tried == riding.computer_shift())
  }

  var after = copy @running()
  after.play(name, shift)
  @announce(edit mail, words.played(name, shift, after.gear))
  if not after.is_racing(name) {
    @announce(edit mail, words.finished(name, after.finished.size))
  }

  @advance(edit mail, after, now)
}

fn Room.pass_for(edit self, edit mail: Mail, name: Name, news: Str, now: MonotonicTime) {
  var after = copy @running()
  has_dropped = after.pass(name)
  @announce(edit mail, news)
  if has_dropped { @announce(edit mail, words.dropped_chain(after.route())) }
  @advance(edit mail, after, now, passer: name)
}

// Ends the game, or else goes on to the next player who has a choice to make. If only computers are
// still racing, they finish at once. If a pass brings the turn straight back to its `passer`,
// they're on a new road, and their next pass is in doubt.
fn Room.advance(
  edit self,
  edit mail: Mail,
  take next: Game,
  now: MonotonicTime,
  passer: Name? = none,
) {
  proved require has_seats(@seats, next)
  claim @held_game() == settled(@seats, old next) and @has_fresh_turn(now)
  claim @doubts_pass() == (@race is some(race) and race.game.on_turn() == passer)
  claim before Game.play_out(rest) { rest.is_over() or not has_person_racing(old @seats, rest) }
  claim never panics

  if next.is_over() or not has_person_racing(@seats, next) {
    announced = next.finished.size
    next.play_out()
    for at in announced..next.finished.size {
      @announce(edit mail, words.finished(next.finished[at], at + 1))
    }

    @announce(edit mail, words.ranking(next))
    @race = none
    return
  }

  forced = next.pass_while_stuck()
  prove next.is_racing(next.on_turn())
  if not forced.is_empty() { @announce(edit mail, words.forced_passes(forced)) }
  @show_each(edit mail, next, words.turn)
  @prompt(edit mail, next, @turn_time)
  wait = if @seats[@seat_on_turn(next)].is_computer() { computer_pause } else { @turn_time }
  doubts_pass = next.on_turn() == passer
  @race = Race { game: Frozen.of(next), turn_ends: now + wait, doubts_pass }
}
