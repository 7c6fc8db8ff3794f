// One table of players. What it has to say goes into the caller's Mail.
import ./command { Name }
import ./game { Game, View, max_players, min_players }
import ./gear { Shift }
import ./words

const max_missed_turns = 2  // in a row, after which a player loses their seat

pub type ClientId = Int
pub type Refusal = name_taken | table_full | too_few_players | game_running | no_game

// Lines for clients, in the order that they should arrive.
pub data Mail { letters: List<(ClientId, Text)> = [] }

pub fn Mail.tell(edit self, client: ClientId, text: Str) { @letters.push((client, "{text}\n")) }

data Seat { client: ClientId, name: Name, missed_turns: Int = 0 }

// `race` is the game that is under way. Everyone who is still racing in it has a seat.
pub type Room {
  name: Name,
  turn_time: Duration,
  seats: List<Seat> = [],
  race: Game? = none,
  turn_ends: MonotonicTime? = none,
}
  claim @seats.size <= max_players
  claim @seats.all_distinct(seat => seat.name)

pub fn Room.new(name: Name, turn_time: Duration) -> Room { Room { name, turn_time } }

pub fn Room.is_empty(self) -> Bool { @seats.is_empty() }

fn Room.announce(self, edit mail: Mail, text: Str) {
  for seat in @seats { mail.tell(seat.client, text) }
}

fn Room.seat_of(self, client: ClientId) -> Int {
  @seats.find_where(seat => seat.client == client) else panic("the client sits elsewhere")
}

fn Room.roll_call(self) -> Text {
  "table: {@name} has {@seats.map(seat => seat.name).join(", ")}"
}

pub fn Room.join(edit self, edit mail: Mail, client: ClientId, name: Name) fails Refusal {
  if @race is not none { fail Refusal.game_running }
  if @seats.size >= max_players { fail Refusal.table_full }
  if @seats.any(seat => seat.name == name) { fail Refusal.name_taken }
  @seats.push(Seat { client, name })
  @announce(edit mail, "joined: {name}\n{@roll_call()}")
  if @seats.size >= min_players { @announce(edit mail, "ready: anyone may type start") }
}

pub fn Room.leave(edit self, edit mail: Mail, client: ClientId) {
  at = @seat_of(client)
  name = @seats[at].name
  @announce(edit mail, "left: {name}")
  @seats.remove(at)
  @announce(edit mail, @roll_call())
  if @race is none or not @running().is_racing(name) { return }

  was_on_turn = @running().on_turn() == name
  if @running_to_edit().abandon(name) { @announce_dropped_chain(edit mail) }
  if was_on_turn or @running().is_over() { @advance(edit mail) }
}

fn Room.running(self) -> read Game { @race else panic("a game is under way") }

fn Room.running_to_edit(edit self) -> edit Game { @race else panic("a game is under way") }

fn Room.player(self, client: ClientId) -> Name {
  if @race is none { fail Refusal.no_game }
  @seats[@seat_of(client)].name
}

// Each player's line is worded from their own view, so it can't show anyone else's hand.
fn Room.show_each(self, edit mail: Mail, describe: fn(View) -> Text) {
  for seat in @seats { mail.tell(seat.client, describe(@running().view(seat.name))) }
}

pub fn Room.start(edit self, edit mail: Mail, seed: Int) fails Refusal {
  if @race is not none { fail Refusal.game_running }
  if @seats.size < min_players { fail Refusal.too_few_players }
  for edit seat in @seats { seat.missed_turns = 0 }
  @race = game.deal(@seats.map(seat => seat.name), seed)
  @announce(edit mail, "start: the order of play is {@running().ranking().join(", ")}")
  @show_each(edit mail, words.hand)
  @announce(edit mail, words.route(@running().route()))
  @advance(edit mail)
}

pub fn Room.play(edit self, edit mail: Mail, client: ClientId, shift: Shift) {
  name = @player(client)
  @running_to_edit().play(name, shift)
  @seats[@seat_of(client)].missed_turns = 0
  @announce(edit mail, "played: {name}, {words.shift(shift)}, for {words.ratio(@running().gear)}")
  if not @running().is_racing(name) {
    @announce(edit mail, "finished: {name} takes place {@running().finished.size}")
  }

  @advance(edit mail)
}

pub fn Room.pass(edit self, edit mail: Mail, client: ClientId) {
  @pass_for(edit mail, @player(client), "")
  @seats[@seat_of(client)].missed_turns = 0
  @advance(edit mail)
}

pub fn Room.is_overdue(self, now: MonotonicTime) -> Bool { @turn_ends is some(end) and end <= now }

// Passes for a player whose time has run out. If they've missed too many turns, it returns them
// instead, for the caller to unseat.
pub fn Room.expire_turn(edit self, edit mail: Mail, now: MonotonicTime) -> ClientId? {
  if not @is_overdue(now) { return none }
  Seat { client, name, missed_turns } = @seat_on_turn()
  if missed_turns + 1 >= max_missed_turns {
    @announce(edit mail, "away: {name} has missed {max_missed_turns} turns in a row")
    return client
  }

  @seats[@seat_of(client)].missed_turns += 1
  @force_pass(edit mail, ", who ran out of time")
  @advance(edit mail)
  none
}

fn Room.force_pass(edit self, edit mail: Mail, why: Str) {
  @pass_for(edit mail, @running().on_turn(), why) catch _ {
    panic("the player whose turn it is may pass")
  }
}

fn Room.pass_for(edit self, edit mail: Mail, name: Name, why: Str) {
  has_dropped = @running_to_edit().pass(name)
  @announce(edit mail, "passed: {name}{why}")
  if has_dropped { @announce_dropped_chain(edit mail) }
}

fn Room.announce_dropped_chain(self, edit mail: Mail) {
  @announce(edit mail, words.dropped_chain(@running().route()))
}

// Ends the game, or else goes on to the next player who has a choice to make.
fn Room.advance(edit self, edit mail: Mail) {
  if @running().is_over() {
    @announce(edit mail, words.ranking(@running()))
    @race = none
    @turn_ends = none
    return
  }

  forced = @running_to_edit().pass_while_stuck()
  if not forced.is_empty() { @announce(edit mail, words.forced_passes(forced)) }
  @turn_ends = Clock.monotonic() + @turn_time
  @show_each(edit mail, words.turn)
  @prompt(edit mail, @turn_time)
}

fn Room.prompt(self, edit mail: Mail, time_left: Duration) {
  Seat { client, name, .. } = @seat_on_turn()
  mail.tell(client, words.prompt(@running().view(name), @running().shifts(name), time_left))
}

pub fn Room.look(self, edit mail: Mail, client: ClientId) {
  mail.tell(client, @roll_call())
  turn_ends = @turn_ends else return
  name = @seats[@seat_of(client)].name
  view = @running().view(name)
  mail.tell(client, "{words.route(view.route)}\n{words.turn(view)}")
  if name == @running().on_turn() {
    // A turn may be up to a second overdue before it's ended.
    return @prompt(edit mail, max(turn_ends - Clock.monotonic(), 0s))
  }

  mail.tell(client, words.cards(view))
  if @running().is_racing(name) { mail.tell(client, words.hand(view)) }
}

fn Room.seat_on_turn(self) -> Seat {
  @seats.first_where(seat => seat.name == @running().on_turn()) else panic("a rider has a seat")
}

pub table Refusal.explain(self) -> Str {
  :name_taken      => "someone at that table has that name"
  :table_full      => "that table is full"
  :too_few_players => "a game needs at least three players"
  :game_running    => "a game is under way at that table"
  :no_game         => "no game is under way"
}
