// One table of players. What it has to say goes into the caller's Mail.
import rate_limit { Bucket, BucketLimit }
import ./command { Name, Remark }
import ./game { Game, View, max_players, min_players }
import ./gear { Shift }
import ./letters { ClientId, Mail, text_for }
import ./pace { TalkAllowance }
import ./words

const max_missed_turns = 2  // in a row, after which a player loses their seat

const computer_pause = 1s  // It has to play after half a second, and within two.
const computer_names: List<Name> = ["bot1", "bot2", "bot3", "bot4", "bot5", "bot6"]

// Everyone hears of a join, so an endless run of them would fill a slow reader's outbox. The table
// keeps the count, since a stranger could use a new connection each time.
const join_limit = BucketLimit { n: 2, per: 1s, burst: 30 }

pub type Refusal =
  | name_taken
  | table_full
  | too_busy
  | too_few_players
  | game_running
  | no_game
  | no_computer

// A computer's seat has no client.
data Seat { client: ClientId?, name: Name, missed_turns: Size = 0 }

fn Seat.is_computer(self) -> Bool { @client is none }

// A game that is under way, and its current turn.
data Race {
  game: Game,
  turn_ends: MonotonicTime,
  // The next pass may have been meant for the last road, so it's refused.
  doubts_pass: Bool = false,
}

spec fn has_seats(seats: [Seat], riding: Game) -> Bool {
  every name: Name {
    not riding.is_racing(name) or seats.any(seat => seat.name == name)
  }
}

spec fn without_last_computer(seats: [Seat]) -> [Seat] {
  at = seats.find_last_where(seat => seat.client is none) else return seats
  seats[..at] + seats[at + 1..]
}

fn has_person_racing(seats: [Seat], riding: Game) -> Bool {
  seats.any(seat => not seat.is_computer() and riding.is_racing(seat.name))
}

// A move is made on a copy of the game, which `advance` puts back once someone has a choice to
// make.
pub type Room {
  name: Name,
  turn_time: Duration,
  joins_left: Bucket,
  pub talk_allowance: TalkAllowance,
  seats: List<Seat> = [],  // in the order that they were taken
  race: Race? = none,
}
  claim @seats.size <= max_players
  claim @seats.all_distinct(seat => seat.name)
  claim every at, seat in @seats {
    every earlier in 0..at { seat.is_computer() or @seats[earlier].client != seat.client }
  }
  claim every seat in @seats {
    seat.missed_turns < if seat.is_computer() { 1 } else { 2 }
  }
  // Computers never keep a table that has no person.
  claim @seats.is_empty() or @seats.any(seat => not seat.is_computer())
  // Everyone who is still racing has a seat, and the table only waits for someone who has a shift.
  claim if @race is some(race) { has_seats(@seats, race.game) and race.game.offers_shift() }
  // Nobody is kept waiting while only computers race.
  claim if @race is some(race) { has_person_racing(@seats, race.game) }

pub fn Room.new(name: Name, turn_time: Duration, now: MonotonicTime) -> Room {
  Room {
    name,
    turn_time,
    joins_left: Bucket.full(join_limit, now),
    talk_allowance: TalkAllowance(now),
  }
}

pub fn Room.is_empty(self) -> Bool { @seats.is_empty() }

pub fn Room.has_client(self, client: ClientId) -> Bool { @seats.any(seat => seat.client == client) }

pub fn Room.people(self) -> List<ClientId> { @seats.filter_map(seat => seat.client) }

// When this client's turn ends, or none if it isn't their turn.
pub fn Room.deadline_of(self, client: ClientId) -> MonotonicTime? {
  race = try @race
  if @seats[@seat_on_turn(race.game)].client == client { race.turn_ends } else { none }
}

// Whether the player whose turn it is, if there is one, has a whole turn from now. A computer's
// lasts a second.
spec fn Room.has_fresh_turn(self, now: MonotonicTime) -> Bool {
  if @race is some(race) {
    race.turn_ends == now + if @waits_for_computer() { 1s } else { @turn_time }
  }
}

spec fn Room.waits_for_computer(self) -> Bool {
  @race is some(race)
    and @seats.any(seat => seat.is_computer() and seat.name == race.game.on_turn())
}

spec fn Room.doubts_pass(self) -> Bool { @race is some(race) and race.doubts_pass }

// Whether a game is under way, and this client sits in the seat whose turn it is.
spec fn Room.waits_for(self, client: ClientId) -> Bool {
  @race is some(race)
    and @seats.any(seat => seat.client == client and seat.name == race.game.on_turn())
}

// The game that a table has to hold after a move, which is none if the move ended it or left no
// person in it. Only claims call this and the next three. They aren't spec functions, because those
// can't call what edits.
fn settled(seats: [Seat], take moved: Game) -> Game? {
  if moved.is_over() or not has_person_racing(seats, moved) { return none }
  _ = moved.pass_while_stuck()
  moved
}

fn after_play(seats: [Seat], take before: Game, shift: Shift) -> Game? {
  before.play(before.on_turn(), shift) catch _ { return before }
  settled(seats, before)
}

fn after_pass(seats: [Seat], take before: Game) -> Game? {
  _ = before.pass(before.on_turn()) catch _ { return before }
  settled(seats, before)
}

fn after_leaving(seats: [Seat], take before: Game, name: Name) -> Game? {
  if not before.is_racing(name) { return before }
  had_turn = before.on_turn() == name
  _ = before.abandon(name)
  if not has_person_racing(seats, before) { return none }
  if had_turn or before.is_over() { settled(seats, before) } else { before }
}

spec fn Room.held_game(self) -> Game? { @race?.game }

// Whether these are the earlier seats, except that this client no longer has a missed turn.
spec fn Room.has_forgiven(self, earlier: [Seat], client: ClientId) -> Bool {
  @seats.size == earlier.size and every at, seat in earlier {
    @seats[at] == if seat.client == client { Seat { ..seat, missed_turns: 0 } } else { seat }
  }
}

fn Room.announce(self, edit mail: Mail, text: Str) {
  claim every reader: ClientId {
    text_for(mail.letters(), reader)
      == text_for((old mail).letters(), reader) + if @has_client(reader) { text + "\n" } else { "" }
  }

  for at, seat in @seats {
    invariant every reader: ClientId {
      text_for(mail.letters(), reader)
        == text_for((old mail).letters(), reader)
          + if @seats[..at].any(each => each.client == reader) { text + "\n" } else { "" }
    }

    if seat.client is some(client) { mail.tell(client, text) }
  }
}

fn Room.seat_of(self, client: ClientId) -> Int {
  @seats.find_where(seat => seat.client == client) else panic("the client sits elsewhere")
}

fn Room.roll_call(self) -> Text {
  names = @seats.map(seat => "{seat.name}{if seat.is_computer() { " (computer)" } else { "" }}")
  "table: {@name} has {names.join(", ")}"
}

pub fn Room.join(edit self, edit mail: Mail, client: ClientId, name: Name, now: MonotonicTime)
    fails Refusal {
  require not @has_client(client)
  claim never panics
  spec is_taken = (old @seats).any(seat => seat.name == name)
  spec is_busy = (old @joins_left).remaining(join_limit, now) < 1
  spec has_six_people = old @seats.size == 6 and (old @seats).all(seat => not seat.is_computer())
  claim succeeds == (old @race is none and not has_six_people and not is_taken and not is_busy)
  claim if succeeds {
    staying = if old @seats.size == 6 { without_last_computer(old @seats) } else { old @seats }
    @seats == staying + [Seat { client, name }] and @race is none
  }

  claim if fails Refusal(reason) {
    identical(self, old self) and match reason {
      :game_running => @race is not none
      :table_full => has_six_people
      :name_taken => is_taken
      :too_busy => is_busy
      :too_few_players | :no_game | :no_computer => false
    }
  }

  if @race is not none { fail Refusal.game_running }
  is_full = @seats.size >= max_players
  if is_full and @last_computer() is none { fail Refusal.table_full }
  if @has_name(name) { fail Refusal.name_taken }
  @count_join(now)
  if is_full { @remove_computer(edit mail) }
  @seats.push(Seat { client, name })
  @announce_join(edit mail, name)
  if @seats.size < min_players { mail.tell(client, "hint: type bot to add a computer rider") }
}

pub fn Room.add_computer(edit self, edit mail: Mail, now: MonotonicTime) fails Refusal {
  require not @is_empty()
  claim never panics
  spec is_busy = (old @joins_left).remaining(join_limit, now) < 1
  claim succeeds == (old @race is none and old @seats.size < 6 and not is_busy)
  claim if succeeds {
    @seats == old @seats + [Seat { client: none, name: (old self).free_name() }] and @race is none
  }

  claim if fails Refusal(reason) {
    identical(self, old self) and match reason {
      :game_running => @race is not none
      :table_full => @seats.size == 6
      :too_busy => is_busy
      :name_taken | :too_few_players | :no_game | :no_computer => false
    }
  }

  if @race is not none { fail Refusal.game_running }
  if @seats.size >= max_players { fail Refusal.table_full }
  name = @free_name()
  @count_join(now)
  @seats.push(Seat { client: none, name })
  @announce_join(edit mail, name)
}

pub fn Room.remove_computer(edit self, edit mail: Mail) fails Refusal {
  claim never panics
  claim succeeds == (old @race is none and (old @seats).any(seat => seat.is_computer()))
  claim if succeeds {
    @seats == without_last_computer(old @seats) and @race is none
  }

  claim if fails Refusal(reason) {
    identical(self, old self) and reason == if @race is none { :no_computer } else { :game_running }
  }

  if @race is not none { fail Refusal.game_running }
  gone = @seats.remove(@last_computer() else fail Refusal.no_computer)
  @announce(edit mail, "left: {gone.name}\n{@roll_call()}")
}

fn Room.last_computer(self) -> Int? { @seats.find_last_where(seat => seat.is_computer()) }

fn Room.has_name(self, name: Name) -> Bool { @seats.any(seat => seat.name == name) }

fn Room.free_name(self) -> Name {
  computer_names.first_where(name => not @has_name(name)) else panic("a free seat has a free name")
}

fn Room.count_join(edit self, now: MonotonicTime) fails Refusal {
  if @joins_left.remaining(join_limit, now) < 1 { fail Refusal.too_busy }
  _ = @joins_left.try_take(join_limit, now)
}

fn Room.announce_join(self, edit mail: Mail, name: Name) {
  @announce(edit mail, "joined: {name}\n{@roll_call()}")
  if @seats.size >= min_players { @announce(edit mail, "ready: anyone may type start") }
}

pub fn Room.leave(edit self, edit mail: Mail, client: ClientId, now: MonotonicTime) {
  require @has_client(client)
  claim never panics
  claim terminates
  spec is_last_person = (old @seats).all(seat => seat.is_computer() or seat.client == client)
  claim if is_last_person { @is_empty() and @race is none }
  claim is_last_person or @seats == (old @seats).filter(seat => seat.client != client)
  claim if (old self).waits_for(client) { @has_fresh_turn(now) and not @doubts_pass() }
  spec leaver = (old @seats)[(old self).seat_of(client)].name
  claim is_last_person
    or @held_game()
      == if old @race is some(was) { after_leaving(@seats, was.game, leaver) } else { none }

  // Anyone else's leaving neither takes the turn from its player nor changes their deadline.
  claim if old @race is some(was) and @race is some(race) and not (old self).waits_for(client) {
    race.game.on_turn() == was.game.on_turn()
      and race.turn_ends == was.turn_ends
      and race.doubts_pass == was.doubts_pass
  }

  at = @seat_of(client)
  name = @seats[at].name
  @announce(edit mail, "left: {name}")
  race = @race.take()
  @seats.remove(at)
  if @seats.all(seat => seat.is_computer()) { return @seats.clear() }
  @announce(edit mail, @roll_call())
  Race { game: before, turn_ends, doubts_pass } = race else return

  var after = copy before
  has_dropped = after.is_racing(name) and after.abandon(name)
  if not has_person_racing(@seats, after) { return @advance(edit mail, after, now) }
  if has_dropped { @announce(edit mail, words.dropped_chain(after.route())) }
  if before.on_turn() == name or after.is_over() { return @advance(edit mail, after, now) }
  prove has_seats(@seats, after)  // Without this, the proof needs the longer search.
  @race = Race { game: after, turn_ends, doubts_pass }
}

fn Room.running(self) -> read Game fails Refusal { (@race else fail Refusal.no_game).game }

// This and `prompt` are the only ways to show a player's cards, as main.stet claims. Each returns
// nothing, and sends one letter, to the person whose cards it read. For a computer it sends none.
fn Room.show(self, edit mail: Mail, at: Int, shown: Game, describe: pure fn(View) -> Text) {
  claim match @seats[at].client {
    some(owner) => mail.has_gained(old mail, owner, describe(shown.view(@seats[at].name)))
    none => mail == old mail
  }

  client = @seats[at].client else return
  mail.tell(client, describe(shown.view(@seats[at].name)))
}

fn Room.prompt(self, edit mail: Mail, shown: Game, time_left: Duration) {
  spec rider = shown.on_turn()
  claim @seats.any(seat => {
    seat.name == rider and match seat.client {
      some(owner) => mail.has_gained(
        old mail,
        owner,
        words.prompt(shown.view(rider), shown.shifts(rider), time_left),
      )
      none => mail == old mail
    }
  })

  Seat { client: some(client), name, .. } = @seats[@seat_on_turn(shown)] else return
  mail.tell(client, words.prompt(shown.view(name), shown.shifts(name), time_left))
}

fn Room.show_each(self, edit mail: Mail, shown: Game, describe: pure fn(View) -> Text) {
  for at in 0..@seats.size { @show(edit mail, at, shown, describe) }
}

pub fn Room.start(edit self, edit mail: Mail, seed: Int, now: MonotonicTime) fails Refusal {
  claim never panics
  claim terminates
  claim succeeds == (old @race is none and old @seats.size >= 3)
  claim if succeeds {
    @race is not none and @has_fresh_turn(now) and not @doubts_pass()
  }

  claim if succeeds {
    @seats == (old @seats).map(seat => Seat { ..seat, missed_turns: 0 })
  }

  claim if succeeds {
    @held_game() == settled(@seats, game.deal(@seats.map(seat => seat.name), seed))
  }

  claim if fails Refusal(reason) {
    identical(self, old self)
      and reason == if @race is none { :too_few_players } else { :game_running }
  }

  if @race is not none { fail Refusal.game_running }
  if @seats.size < min_players { fail Refusal.too_few_players }
  for edit seat in @seats { seat.missed_turns = 0 }
  dealt = game.deal(@seats.map(seat => seat.name), seed)
  prove every seat in @seats { dealt.is_racing(seat.name) }
  prove @seats.any(seat => not seat.is_computer())
  prove has_person_racing(@seats, dealt)
  @announce(edit mail, "start: the order of play is {dealt.ranking().join(", ")}")
  @show_each(edit mail, dealt, words.hand)
  @announce(edit mail, words.route(dealt.route()))
  @advance(edit mail, dealt, now)
}

pub fn Room.play(edit self, edit mail: Mail, client: ClientId, shift: Shift, now: MonotonicTime) {
  require @has_client(client)
  claim never panics
  claim terminates
  claim succeeds
    == (old @race is some(race)
      and (old self).waits_for(client)
      and race.game.allows(race.game.on_turn(), shift))
  claim if succeeds { @has_fresh_turn(now) and @has_forgiven(old @seats, client) }
  claim if succeeds { not @doubts_pass() }
  claim if fails { identical(self, old self) and mail == old mail }
  claim if fails Refusal(reason) { reason is :no_game and @race is none }

  claim if succeeds and old @race is some(was) {
    @held_game() == after_play(@seats, was.game, shift)
  }

  // Trying a shift tells whether a hand holds its cards, so only a player's own is ever tried. Any
  // other play is a computer's own choice, as they finish the game.
  claim before Game.play(riding, player, tried) {
    (tried == shift and (old @seats).any(seat => seat.client == client and seat.name == player))
      or (riding.offers_shift() and tried == riding.computer_shift())
  }

  claim never uses Game.computer_shift except [Game.play_out]
  claim never uses Game.play except [Room.play_for]
  claim before Room.play_for(_, _, player, tried, _) {
    tried == shift and (old @seats).any(seat => seat.client == client and seat.name == player)
  }

  claim if fails game.Refusal(reason) {
    @race is some(race)
      and @seats.any(
        seat => seat.client == client and race.game.may_refuse(seat.name, shift, reason)
      )
  }

  at = @seat_of(client)
  @play_for(edit mail, @seats[at].name, shift, now)
  @seats[at].missed_turns = 0
}

// A computer's shift is judged and announced by the same code as a person's.
fn Room.move_computer(edit self, edit mail: Mail, riding: Game, now: MonotonicTime) {
  proved require riding.offers_shift()

  @play_for(edit mail, riding.on_turn(), riding.computer_shift(), now) catch _ {
    panic("a computer chooses a legal shift")
  }
}

fn Room.play_for(edit self, edit mail: Mail, name: Name, shift: Shift, now: MonotonicTime) {
  var after = copy @running()
  after.play(name, shift)
  @announce(edit mail, "played: {name}, {words.shift(shift)}, for {words.ratio(after.gear)}")
  if not after.is_racing(name) {
    @announce(edit mail, words.finished(name, after.finished.size))
  }

  @advance(edit mail, after, now)
}

// A pass that's in doubt is refused by mail and not by failing, since the table has to remember it.
pub fn Room.pass(edit self, edit mail: Mail, client: ClientId, now: MonotonicTime) {
  require @has_client(client)
  claim never panics
  claim terminates
  claim succeeds == (old self).waits_for(client)
  claim if succeeds and old @race is some(was) {
    if was.doubts_pass {
      identical(self, Room { ..old self, race: Race { ..was, doubts_pass: false } })
        and mail.has_gained(old mail, client, words.doubted_pass)
    } else {
      @held_game() == after_pass(@seats, was.game)
        and @has_fresh_turn(now)
        and @has_forgiven(old @seats, client)
        and @doubts_pass() == @waits_for(client)
    }
  }

  claim if fails { identical(self, old self) and mail == old mail }
  claim if fails Refusal(reason) { reason is :no_game and @race is none }
  claim if fails game.Refusal(reason) { reason is :not_your_turn and @race is not none }

  at = @seat_of(client)
  name = @seats[at].name
  if edit @race is some(race) and race.doubts_pass and race.game.on_turn() == name {
    race.doubts_pass = false
    return mail.tell(client, words.doubted_pass)
  }

  @pass_for(edit mail, name, "", now)
  @seats[at].missed_turns = 0
}

// Of two passes in a row from one player, one at most is taken. Nothing calls this.
pub fn doubled_pass_counts_once(
  edit room: Room,
  client: ClientId,
  now: MonotonicTime,
) -> ProofOnly<Bool> fails nothing {
  proved require room.has_client(client)
  claim result

  var mail = Mail()
  spec before = room.held_game()
  room.pass(edit mail, client, now) catch _ {}
  spec between = room.held_game()
  room.pass(edit mail, client, now) catch _ {}
  proof_only(between == before or room.held_game() == between)
}

fn Room.pass_for(edit self, edit mail: Mail, name: Name, why: Str, now: MonotonicTime) {
  var after = copy @running()
  has_dropped = after.pass(name)
  @announce(edit mail, "passed: {name}{why}")
  if has_dropped { @announce(edit mail, words.dropped_chain(after.route())) }
  @advance(edit mail, after, now)
  if edit @race is some(race) { race.doubts_pass = race.game.on_turn() == name }
}

pub fn Room.is_move_due(self, now: MonotonicTime) -> Bool {
  @race is some(race) and race.turn_ends <= now
}

pub fn Room.is_computer_due(self, now: MonotonicTime) -> Bool {
  claim result == (@is_move_due(now) and @waits_for_computer())

  @is_move_due(now) and @race is some(race) and @seats[@seat_on_turn(race.game)].is_computer()
}

// Plays for a computer whose pause is over, or passes for a person whose time has run out. If
// they've missed too many turns, it returns them instead, for the caller to unseat.
pub fn Room.move_if_due(edit self, edit mail: Mail, now: MonotonicTime) -> ClientId? {
  claim never panics
  claim terminates
  spec is_late = old @race is some(race) and race.turn_ends <= now
  claim if not is_late { result is none and identical(self, old self) }

  spec is_computer = (old self).waits_for_computer()
  claim if is_late and result is none and old @race is some(was) {
    @held_game()
      == if is_computer {
        after_play(@seats, was.game, was.game.computer_shift())
      } else {
        after_pass(@seats, was.game)
      }
  }

  claim if is_late and is_computer {
    result is none and @seats == old @seats and @has_fresh_turn(now) and not @doubts_pass()
  }

  // A person's late turn is always counted, and only against them.
  claim if is_late and not is_computer {
    @seats.size == old @seats.size and every at, seat in old @seats {
      if not (seat.client is some(sitter) and (old self).waits_for(sitter)) {
        @seats[at] == seat
      } else if seat.missed_turns == 0 {
        result is none
          and @seats[at] == Seat { ..seat, missed_turns: 1 }
          and @has_fresh_turn(now)
          and @doubts_pass() == (seat.client is some(sitter) and @waits_for(sitter))
      } else {
        result == seat.client and identical(self, old self)
      }
    }
  }

  race = @race else return none
  if not @is_move_due(now) { return none }
  at = @seat_on_turn(race.game)
  if @seats[at].is_computer() {
    @move_computer(edit mail, race.game, now)
    return none
  }

  Seat { client, name, missed_turns } = @seats[at]
  if missed_turns + 1 >= max_missed_turns {
    @announce(edit mail, "away: {name} has missed {max_missed_turns} turns in a row")
    return client
  }

  @seats[at].missed_turns += 1
  @pass_for(edit mail, name, ", who ran out of time", now) catch _ {
    panic("the player whose turn it is may pass")
  }

  none
}

// Ends the game, or else goes on to the next player who has a choice to make. If only computers are
// still racing, they finish at once.
fn Room.advance(edit self, edit mail: Mail, take next: Game, now: MonotonicTime) {
  proved require has_seats(@seats, next)
  claim @held_game() == settled(@seats, old next) and @has_fresh_turn(now) and not @doubts_pass()
  claim before Game.play_out(rest) { rest.is_over() or not has_person_racing(old @seats, rest) }
  claim never panics

  if next.is_over() or not has_person_racing(@seats, next) {
    announced = next.finished.size
    next.play_out()
    for at in announced..next.finished.size {
      @announce(edit mail, words.finished(next.finished[at], at + 1))
    }

    @announce(edit mail, words.ranking(next))
    @race = none
    return
  }

  forced = next.pass_while_stuck()
  prove next.is_racing(next.on_turn())
  if not forced.is_empty() { @announce(edit mail, words.forced_passes(forced)) }
  @show_each(edit mail, next, words.turn)
  @prompt(edit mail, next, @turn_time)
  wait = if @seats[@seat_on_turn(next)].is_computer() { computer_pause } else { @turn_time }
  @race = Race { game: next, turn_ends: now + wait }
}

pub fn Room.look(self, edit mail: Mail, client: ClientId, now: MonotonicTime) {
  require @has_client(client)
  claim never panics

  mail.tell(client, @roll_call())
  Race { game: shown, turn_ends, .. } = @race else return
  at = @seat_of(client)
  name = @seats[at].name
  mail.tell(client, words.route(shown.route()))
  @show(edit mail, at, shown, words.turn)
  if name == shown.on_turn() {
    // A turn may be up to a second overdue before it's ended.
    return @prompt(edit mail, shown, max(turn_ends - now, 0s))
  }

  @show(edit mail, at, shown, words.cards)
  if shown.is_racing(name) { @show(edit mail, at, shown, words.hand) }
}

// What the table has to read when this client talks.
pub spec fn Room.said_line(self, client: ClientId, remark: Remark) -> [u8] {
  speaker = @seats.first_where(seat => seat.client == client) else return []
  "said: " + speaker.name + ", " + remark + "\n"
}

pub fn Room.say(self, edit mail: Mail, client: ClientId, remark: Remark) {
  require @has_client(client)
  claim never panics

  // Each person here gets the line once, and nobody else gets anything.
  claim every reader: ClientId {
    text_for(mail.letters(), reader)
      == text_for((old mail).letters(), reader)
        + if @has_client(reader) { @said_line(client, remark) } else { "" }
  }

  @announce(edit mail, "said: {@seats[@seat_of(client)].name}, {remark}")
}

// Whether nothing differs but the allowance for fast talk.
pub spec fn Room.is_same_table(self, earlier: Room) -> Bool {
  identical(self, Room { ..earlier, talk_allowance: @talk_allowance })
}

fn Room.seat_on_turn(self, riding: Game) -> Int {
  @seats.find_where(seat => seat.name == riding.on_turn()) else panic("a rider has a seat")
}

pub table Refusal.explain(self) -> Str {
  :name_taken      => "someone at that table has that name"
  :table_full      => "that table is full"
  :too_busy        => "too many have come and gone at that table. Try again in a second"
  :too_few_players => "a game needs at least three players"
  :game_running    => "a game is under way at that table"
  :no_game         => "no game is under way"
  :no_computer     => "there is no computer at this table"
}

// Someone whose join is refused is also told another way in.
pub fn Refusal.explain_to_newcomer(self) -> Text {
  match self {
    :table_full | :game_running => "{@explain()}. Type join NAME TABLE to use another"
    :name_taken => "{@explain()}. Join under another"
    :too_busy | :too_few_players | :no_game | :no_computer => @explain()
  }
}
