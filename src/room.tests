import random
import tasks
import ./game { Players, everyone }

fn Mail.for_client(self, client: ClientId) -> Text {
  @letters().filter(letter => letter.0 == client).map(letter => letter.1).join("")
}

fn now() -> MonotonicTime { Clock.monotonic() }

fn Room.on_turn(self) -> Seat { @seats[@seat_on_turn(@running())] }

fn Seat.person(self) -> ClientId { @client else panic("a person sits here") }

// The clients' ids are their positions in `everyone`.
fn started(edit mail: Mail, players: Int, seed: Int, computers: Int = 0) -> Room {
  var room = Room("main", 60s, now()), greetings = Mail()
  for client in 0..players { room.join(edit greetings, client, everyone[client], now()) }
  for _ in 0..computers { room.add_computer(edit greetings, now()) }
  room.start(edit mail, seed, now())
  room
}

// Goes on with this game, in place of a deal.
pub fn rig(edit room: Room, edit mail: Mail, take rigged: Game) {
  room.advance(edit mail, rigged, now())
}

// Seed 1 deals three players a game that ann leads, uphill from 24/14.
fn three_started() -> Room {
  var mail = Mail()
  started(edit mail, 3, 1)
}

test "a table takes 30 joins at once and then two a second, not counting those that it refuses" {
  var room = Room("main", 60s, now()), mail = Mail()
  for _ in 0..5 {
    for client, name in everyone { room.join(edit mail, client, name, now()) }
    expect room.join(edit mail, 6, "gus", now()) fails :table_full
    for client in 0..6 { room.leave(edit mail, client, now()) }
  }

  expect room.join(edit mail, 0, "ann", now()) fails :too_busy
  _ = tasks.sleep(1s)
  room.join(edit mail, 0, "ann", now())
  room.join(edit mail, 1, "bob", now())
  expect room.join(edit mail, 2, "cy", now()) fails :too_busy
}

test "seating a computer counts as a join" {
  var room = Room("main", 60s, now()), mail = Mail()
  for _ in 0..14 {
    room.join(edit mail, 0, "ann", now())
    room.add_computer(edit mail, now())
    room.leave(edit mail, 0, now())
  }

  room.join(edit mail, 0, "ann", now())
  room.add_computer(edit mail, now())
  expect room.add_computer(edit mail, now()) fails :too_busy
  expect room.join(edit mail, 1, "bob", now()) fails :too_busy
}

test "a computer takes the first name that's free, and the last to be seated is the first to go" {
  var room = Room("main", 60s, now()), mail = Mail()
  room.join(edit mail, 0, "bot3", now())
  room.join(edit mail, 1, "bot1", now())
  for _ in 0..4 { room.add_computer(edit mail, now()) }
  room.leave(edit mail, 1, now())
  room.add_computer(edit mail, now())
  expect room.seats.map(seat => seat.name) == ["bot3", "bot2", "bot4", "bot5", "bot6", "bot1"]
  room.join(edit mail, 1, "ann", now())
  room.remove_computer(edit mail)
  expect room.seats.map(seat => seat.name) == ["bot3", "bot2", "bot4", "bot5", "ann"]
}

test "a join that finds the table too busy unseats no computer" {
  var room = Room("main", 60s, now()), mail = Mail()
  for round in 0..5 {
    if round > 0 { room.leave(edit mail, 0, now()) }
    room.join(edit mail, 0, "ann", now())
    for _ in 0..5 { room.add_computer(edit mail, now()) }
  }

  expect room.join(edit mail, 1, "bob", now()) fails :too_busy
  expect room.seats.size == 6
}

test "the deal shows a player their hand, the road, and their shifts if they lead" {
  var mail = Mail()
  _ = started(edit mail, 3, 1)
  expect mail.for_client(0) == """
    start: the order of play is ann, bob, cy
    hand: 10 12 12 14 18 22 24 30 30 32
    road: Chapel Hill, uphill. Then comes Orchard Rise, uphill
    turn: ann, to go lower than 24/14 (1.714)
    cards: ann 10, bob 10, cy 10
    hand: 10 12 12 14 18 22 24 30 30 32
    shift: front 22    22/14 (1.571)
    shift: rear 18     24/18 (1.333)
    shift: both 22 14  22/14 (1.571)
    shift: both 22 18  22/18 (1.222)
    shift: both 24 18  24/18 (1.333)
    shift: both 30 18  30/18 (1.667)
    go: type one of those shifts, or pass, within 60s

    """
}

test "the table hears of plays, passes and a dropped chain" {
  var room = three_started(), mail = Mail()
  room.play(edit mail, 0, :both(30, 18), now())
  expect mail.for_client(2) == """
    played: ann, both 30 18, for 30/18 (1.667)
    turn: bob, to go lower than 30/18 (1.667)

    """

  room.pass(edit mail, 1, now())
  room.pass(edit mail, 2, now())
  mail = Mail()
  room.pass(edit mail, 0, now())
  expect mail.for_client(2) == """
    passed: ann
    dropped: everyone has passed, and the chain comes off
    road: Orchard Rise, uphill. Then comes Goat Track, uphill
    turn: ann, to go lower than 26/18 (1.444)

    """
}

test "a game goes on without those who leave, until one player is left" {
  var room = three_started(), mail = Mail()
  room.leave(edit mail, 0, now())
  expect mail.for_client(2)
    == "left: ann\ntable: main has bob, cy\nturn: bob, to go lower than 24/14 (1.714)\n"

  mail = Mail()
  room.leave(edit mail, 2, now())
  expect mail.for_client(1) == """
    left: cy
    table: main has bob
    rank: 1 bob
    rank: 2 cy (left)
    rank: 3 ann (left)
    over: type start to play again

    """
  expect room.pass(edit mail, 1, now()) fails :no_game
}

test "whoever passed last leads, when it's a leaver who drops the chain" {
  var room = three_started(), mail = Mail()
  room.pass(edit mail, 0, now())
  room.pass(edit mail, 1, now())
  mail = Mail()
  room.leave(edit mail, 2, now())
  expect mail.for_client(0) == """
    left: cy
    table: main has ann, bob
    dropped: everyone has passed, and the chain comes off
    road: Orchard Rise, uphill. Then comes Goat Track, uphill
    turn: bob, to go lower than 26/18 (1.444)

    """
}

// Lets the current turn run out, and returns who should lose their seat for it.
fn Room.run_out(edit self) -> ClientId? {
  var mail = Mail()
  _ = tasks.sleep(60s)
  @move_if_due(edit mail, now())
}

test "only missed turns in a row cost a seat" {
  var room = three_started(), mail = Mail()
  expect room.run_out() is none  // ann
  expect room.run_out() is none  // bob
  expect room.run_out() is none  // cy, who then leads on the next road
  expect room.pass(edit mail, 2, now()) fails :new_road
  room.pass(edit mail, 2, now())
  room.play(edit mail, 0, :front(24), now())
  expect room.run_out() == 1
  room.leave(edit mail, 1, now())
  expect room.run_out() is none  // cy
  expect room.run_out() is none  // ann
}

test "a turn that has just been played doesn't cost the next player theirs" {
  var room = three_started(), mail = Mail()
  _ = tasks.sleep(60s)
  found_overdue = now()
  expect room.is_move_due(found_overdue)
  room.pass(edit mail, 0, now())
  expect room.move_if_due(edit mail, found_overdue) is none
  expect room.on_turn().name == "bob"
}

test "look shows the shifts and the time left only to the player whose turn it is" {
  var room = three_started(), mail = Mail()
  room.play(edit mail, 0, :both(30, 18), now())
  _ = tasks.sleep(20s)
  mail = Mail()
  room.look(edit mail, 0, now())
  expect mail.for_client(0) == """
    table: main has ann, bob, cy
    road: Chapel Hill, uphill. Then comes Orchard Rise, uphill
    turn: bob, to go lower than 30/18 (1.667)
    cards: bob 10, cy 10, ann 8
    hand: 10 12 12 14 22 24 30 32

    """
  expect mail.for_client(1) == ""

  room.look(edit mail, 1, now())
  expect mail.for_client(1).contains("shift: both 30 20  30/20 (1.500)\n")
  expect mail.for_client(1).ends_with("within 40s\n")
}

// Has everyone look. Then nothing in the mail may show them another's hand, or shifts out of turn.
fn Room.expect_private_hands(self, edit mail: Mail) {
  people = @seats.filter(seat => not seat.is_computer())
  for seat in people { @look(edit mail, seat.person(), now()) }
  for seat in people {
    own = words.hand(@running().view(seat.name))
    lines = mail.for_client(seat.person())
    expect lines.lines().all(line => not line.starts_with("hand:") or line == own)
    expect not lines.contains("shift:") or seat == @on_turn()
  }
}

test "whatever players do, the turn rests with a seated player who has a shift, and hands are private" (
  players: Players,
  seed: Int,
) {
  var mail = Mail(), rng = random.new(seed)
  var room = started(edit mail, players, seed)
  while room.race is not none {
    room.expect_private_hands(edit mail)
    mail = Mail()
    seat = room.on_turn()
    shifts = room.running().shifts(seat.name)
    expect not shifts.is_empty()
    match rng.below(40) {
      0 => room.leave(edit mail, room.seats[rng.below(room.seats.size)].person(), now())
      1..=8 => room.pass(edit mail, seat.person(), now()) catch :new_road {}
      else => room.play(edit mail, seat.person(), shifts[rng.below(shifts.size)], now())
    }
  }

  for seat in room.seats {
    expect mail.for_client(seat.person()).count("rank: ") == players
  }
}

// Makes one move, in which a person chooses as a computer would.
fn Room.step(edit self, edit mail: Mail) {
  if @on_turn().client is some(client) {
    return @play(edit mail, client, @running().computer_shift(), now())
  }

  _ = tasks.sleep(1s)
  expect @move_if_due(edit mail, now()) is none
}

// A table at which ann's next move makes her the first to finish.
fn with_ann_about_to_win(players: Int, computers: Int, first_seed: Int = 0) -> Room {
  for seed in first_seed..first_seed + 100 {
    var mail = Mail(), room = started(edit mail, players, seed, computers)
    while room.running().finished.is_empty() {
      before = copy room
      room.step(edit mail)
      if mail.for_client(0).contains("finished: ann") { return before }
    }
  }

  panic("ann wins some game")
}

fn kinds_of_lines(text: Str) -> Text { text.lines().map(line => line.cut(':').0).join(" ") }

test "when the only person finishes, the computers finish at once, and all may start again" {
  var room = with_ann_about_to_win(1, computers: 3), mail = Mail()
  room.step(edit mail)
  heard = mail.for_client(0)
  expect heard.lines()[1] == "finished: ann takes place 1"
  expect kinds_of_lines(heard) == "played finished finished finished rank rank rank rank over"

  room.start(edit mail, 1, now())
  expect room.running().ranking().sorted() == ["ann", "bot1", "bot2", "bot3"]
}

test "the computers finish at once when the last person in the race leaves, in any turn" {
  var room = with_ann_about_to_win(2, computers: 3), mail = Mail()
  for _ in 0..each(1..=3) { room.step(edit mail) }
  left_to_finish = 3 - room.running().finished.size
  mail = Mail()
  room.leave(edit mail, 1, now())
  heard = mail.for_client(0)
  expect kinds_of_lines(heard)
    == "left table {"finished ".repeat(left_to_finish)}rank rank rank rank rank over"
  expect heard.contains("rank: 1 ann\n") and heard.contains("rank: 5 bob (left)\n")
}

test "computers rank the same whether they finish at once or take their time" (
  players: Players,
  seed: Int,
) {
  var mail = Mail(), room = started(edit mail, 1, seed, computers: players - 1)
  var at_once = copy room.running()
  at_once.play_out()
  while room.race is not none { room.step(edit mail) }
  expect mail.for_client(0).ends_with("{words.ranking(at_once)}\n")
  for at, name in at_once.finished {
    expect mail.for_client(0).count("finished: {name} takes place {at + 1}\n") == 1
  }
}

test "a person's look or leaving doesn't move a computer's deadline, or show its hand" {
  var mail = Mail(), room = started(edit mail, 2, 1, computers: 2)
  while not room.on_turn().is_computer() { room.step(edit mail) }
  _ = tasks.sleep(499ms)
  mail = Mail()
  room.look(edit mail, 0, now())
  room.leave(edit mail, 1, now())
  expect kinds_of_lines(mail.for_client(0)) == "table road turn cards hand left table"
  expect mail.for_client(0).contains("{words.hand(room.running().view("ann"))}\n")
  expect not room.is_move_due(now()) and room.is_move_due(now() + 501ms)
}

// A table at which ann has finished, and all the computers have just had to pass.
fn with_bob_last_to_pass() -> Room {
  for first_seed in 0..1000 by 10 {
    var room = with_ann_about_to_win(2, computers: 3, first_seed), mail = Mail()
    room.step(edit mail)
    while room.race is not none {
      var without_bob = copy room.running()
      if without_bob.abandon("bob") { return room }
      if room.on_turn().is_computer() {
        room.step(edit mail)
      } else {
        room.pass(edit mail, 1, now()) catch :new_road {}
      }
    }
  }

  panic("the computers are all stuck in some game")
}

test "nobody hears of a chain that drops as the last person leaves the race" {
  var room = with_bob_last_to_pass(), mail = Mail()
  room.leave(edit mail, 1, now())
  expect kinds_of_lines(mail.for_client(0)).starts_with("left table finished ")
}

type Computers = Int where 1 <= it <= 4

test "whatever two people do among computers, they see only their own hands, and the game ends" (
  computers: Computers,
  seed: Int,
) {
  var mail = Mail(), rng = random.new(seed)
  var room = started(edit mail, 2, seed, computers)
  while room.race is not none {
    room.expect_private_hands(edit mail)
    people = room.seats.filter(seat => not seat.is_computer())
    mail = Mail()
    seat = room.on_turn()
    match rng.below(40) {
      0 => room.leave(edit mail, people[rng.below(people.size)].person(), now())
      1..=8 if not seat.is_computer() => room.pass(
        edit mail,
        seat.person(),
        now(),
      ) catch :new_road {}
      else => room.step(edit mail)
    }
  }

  for client in room.seats.filter_map(seat => seat.client) {
    expect mail.for_client(client).count("rank: ") == 2 + computers
  }
}

test "a pass is taken at once if others have chosen since the player's last" {
  var room = three_started(), mail = Mail()
  room.pass(edit mail, 0, now())
  room.play(edit mail, 1, room.running().shifts("bob")[0], now())
  room.pass(edit mail, 2, now())
  mail = Mail()
  room.pass(edit mail, 0, now())
  expect mail.for_client(0).starts_with("passed: ann\n")
}

// The deadline of the current turn, the game and the seats.
fn Room.standing(self) -> (MonotonicTime?, Game?, List<Seat>) {
  (@race?.turn_ends, @race?.game.value, @seats)
}

test "just the first pass is refused, in just the turns that a pass has brought straight back" (
  players: Players,
  seed: Int,
) {
  var mail = Mail(), rng = random.new(seed)
  computers = rng.below(players)
  var room = started(edit mail, players - computers, seed, computers), is_unseen = false
  while room.race is not none {
    mail = Mail()
    seat = room.on_turn()
    client = seat.client else {
      room.step(edit mail)
      continue
    }

    someone =
      rng.choice(room.seats.filter_map(each => each.client)) else panic("a person sits here")
    before = room.standing()
    match rng.below(30) {
      0 => room.leave(edit mail, someone, now())
      1..=3 => {
        room.look(edit mail, client, now())
        expect room.play(edit mail, client, :both(10, 10), now()) fails _
        if someone != client {
          expect room.pass(edit mail, someone, now()) fails :not_your_turn
        }
      }
      4..=6 => {
        _ = tasks.sleep(60s)
        if room.move_if_due(edit mail, now()) is some(absent) {
          room.leave(edit mail, absent, now())
        }
      }
      7..=14 => room.step(edit mail)
      else => {
        _ = tasks.sleep(1s)
        if is_unseen {
          expect room.pass(edit mail, client, now()) fails :new_road
          expect mail.letters().is_empty() and room.standing() == before
          is_unseen = false
        } else {
          room.pass(edit mail, client, now())
          expect mail.for_client(client).starts_with("passed: {seat.name}\n")
        }
      }
    }

    // The rule is followed from what the player reads.
    heard = mail.for_client(client)
    if room.standing().0 != before.0 or heard.contains("played: ") {
      is_unseen = heard.starts_with("passed: {seat.name}") and heard.contains("turn: {seat.name},")
      expect not is_unseen or heard.contains("dropped: ")
    }

    if room.race is not none and room.on_turn().name != seat.name { is_unseen = false }
  }
}
