import random
import tasks

// The clients' ids are their positions in this list.
const everyone: List<Name> = ["ann", "bob", "cy", "di", "ed", "flo"]

fn Mail.for_client(self, client: ClientId) -> Text {
  @letters().filter(letter => letter.0 == client).map(letter => letter.1).join("")
}

fn now() -> MonotonicTime { Clock.monotonic() }

fn Room.on_turn(self) -> Seat { @seats[@seat_on_turn(@running())] }

fn Seat.person(self) -> ClientId { @client else panic("a person sits here") }

fn started(edit mail: Mail, players: Int, seed: Int) -> Room {
  var room = Room("main", 60s, now()), greetings = Mail()
  for client in 0..players { room.join(edit greetings, client, everyone[client], now()) }
  room.start(edit mail, seed, now())
  room
}

// Seed 1 deals three players a game that ann leads, uphill from 24/14.
fn three_started() -> Room {
  var mail = Mail()
  started(edit mail, 3, 1)
}

test "a table takes 30 joins at once and then two a second, not counting those that it refuses" {
  var room = Room("main", 60s, now()), mail = Mail()
  for _ in 0..5 {
    for client, name in everyone { room.join(edit mail, client, name, now()) }
    expect room.join(edit mail, 6, "gus", now()) fails :table_full
    for client in 0..6 { room.leave(edit mail, client, now()) }
  }

  expect room.join(edit mail, 0, "ann", now()) fails :too_busy
  _ = tasks.sleep(1s)
  room.join(edit mail, 0, "ann", now())
  room.join(edit mail, 1, "bob", now())
  expect room.join(edit mail, 2, "cy", now()) fails :too_busy
}

test "seating a computer counts as a join" {
  var room = Room("main", 60s, now()), mail = Mail()
  for _ in 0..14 {
    room.join(edit mail, 0, "ann", now())
    room.add_computer(edit mail, now())
    room.leave(edit mail, 0, now())
  }

  room.join(edit mail, 0, "ann", now())
  room.add_computer(edit mail, now())
  expect room.add_computer(edit mail, now()) fails :too_busy
  expect room.join(edit mail, 1, "bob", now()) fails :too_busy
}

test "a computer takes the first name that's free" {
  var room = Room("main", 60s, now()), mail = Mail()
  room.join(edit mail, 0, "bot3", now())
  room.join(edit mail, 1, "bot1", now())
  for _ in 0..4 { room.add_computer(edit mail, now()) }
  room.leave(edit mail, 1, now())
  room.add_computer(edit mail, now())
  expect room.seats.map(seat => seat.name) == ["bot3", "bot2", "bot4", "bot5", "bot6", "bot1"]
}

test "the deal shows a player their hand, the road, and their shifts if they lead" {
  var mail = Mail()
  _ = started(edit mail, 3, 1)
  expect mail.for_client(0) == """
    start: the order of play is ann, bob, cy
    hand: 10 12 12 14 18 22 24 30 30 32
    road: Chapel Hill, uphill. Then comes Orchard Rise, uphill
    turn: ann, to go lower than 24/14 (1.714)
    cards: ann 10, bob 10, cy 10
    hand: 10 12 12 14 18 22 24 30 30 32
    shift: front 22    22/14 (1.571)
    shift: rear 18     24/18 (1.333)
    shift: both 22 14  22/14 (1.571)
    shift: both 22 18  22/18 (1.222)
    shift: both 24 18  24/18 (1.333)
    shift: both 30 18  30/18 (1.667)
    go: type one of those shifts, or pass, within 60s

    """
}

test "the table hears of plays, passes and a dropped chain" {
  var room = three_started(), mail = Mail()
  room.play(edit mail, 0, :both(30, 18), now())
  expect mail.for_client(2) == """
    played: ann, both 30 18, for 30/18 (1.667)
    turn: bob, to go lower than 30/18 (1.667)

    """

  room.pass(edit mail, 1, now())
  room.pass(edit mail, 2, now())
  mail = Mail()
  room.pass(edit mail, 0, now())
  expect mail.for_client(2) == """
    passed: ann
    dropped: everyone has passed, and the chain comes off
    road: Orchard Rise, uphill. Then comes Goat Track, uphill
    turn: ann, to go lower than 26/18 (1.444)

    """
}

test "a game goes on without those who leave, until one player is left" {
  var room = three_started(), mail = Mail()
  room.leave(edit mail, 0, now())
  expect mail.for_client(2)
    == "left: ann\ntable: main has bob, cy\nturn: bob, to go lower than 24/14 (1.714)\n"

  mail = Mail()
  room.leave(edit mail, 2, now())
  expect mail.for_client(1) == """
    left: cy
    table: main has bob
    rank: 1 bob
    rank: 2 cy (left)
    rank: 3 ann (left)
    over: type start to play again

    """
  expect room.pass(edit mail, 1, now()) fails :no_game
}

test "whoever passed last leads, when it's a leaver who drops the chain" {
  var room = three_started(), mail = Mail()
  room.pass(edit mail, 0, now())
  room.pass(edit mail, 1, now())
  mail = Mail()
  room.leave(edit mail, 2, now())
  expect mail.for_client(0) == """
    left: cy
    table: main has ann, bob
    dropped: everyone has passed, and the chain comes off
    road: Orchard Rise, uphill. Then comes Goat Track, uphill
    turn: bob, to go lower than 26/18 (1.444)

    """
}

// Lets the current turn run out, and returns who should lose their seat for it.
fn Room.run_out(edit self) -> ClientId? {
  var mail = Mail()
  _ = tasks.sleep(60s)
  @expire_turn(edit mail, now())
}

test "only missed turns in a row cost a seat" {
  var room = three_started(), mail = Mail()
  expect room.run_out() is none  // ann
  expect room.run_out() is none  // bob
  expect room.run_out() is none  // cy, who then leads on the next road
  room.pass(edit mail, 2, now())
  room.play(edit mail, 0, :front(24), now())
  expect room.run_out() == 1
  room.leave(edit mail, 1, now())
  expect room.run_out() is none  // cy
  expect room.run_out() is none  // ann
}

test "a turn that has just been played doesn't cost the next player theirs" {
  var room = three_started(), mail = Mail()
  _ = tasks.sleep(60s)
  found_overdue = now()
  expect room.is_overdue(found_overdue)
  room.pass(edit mail, 0, now())
  expect room.expire_turn(edit mail, found_overdue) is none
  expect room.on_turn().name == "bob"
}

test "look shows the shifts and the time left only to the player whose turn it is" {
  var room = three_started(), mail = Mail()
  room.play(edit mail, 0, :both(30, 18), now())
  _ = tasks.sleep(20s)
  mail = Mail()
  room.look(edit mail, 0, now())
  expect mail.for_client(0) == """
    table: main has ann, bob, cy
    road: Chapel Hill, uphill. Then comes Orchard Rise, uphill
    turn: bob, to go lower than 30/18 (1.667)
    cards: bob 10, cy 10, ann 8
    hand: 10 12 12 14 22 24 30 32

    """
  expect mail.for_client(1) == ""

  room.look(edit mail, 1, now())
  expect mail.for_client(1).contains("shift: both 30 20  30/20 (1.500)\n")
  expect mail.for_client(1).ends_with("within 40s\n")
}

type Players = Int where min_players <= it <= max_players

test "whatever players do, the turn rests with a seated player who has a shift, and hands are private" (
  players: Players,
  seed: Int,
) {
  var mail = Mail(), rng = random.new(seed)
  var room = started(edit mail, players, seed)
  while room.race is not none {
    for seat in room.seats { room.look(edit mail, seat.person(), now()) }
    for seat in room.seats {
      own = words.hand(room.running().view(seat.name))
      lines = mail.for_client(seat.person())
      expect lines.lines().all(line => not line.starts_with("hand:") or line == own)
      expect not lines.contains("shift:") or seat == room.on_turn()
    }

    mail = Mail()
    seat = room.on_turn()
    shifts = room.running().shifts(seat.name)
    expect not shifts.is_empty()
    match rng.below(40) {
      0 => room.leave(edit mail, room.seats[rng.below(room.seats.size)].person(), now())
      1..=8 => room.pass(edit mail, seat.person(), now())
      else => room.play(edit mail, seat.person(), shifts[rng.below(shifts.size)], now())
    }
  }

  for seat in room.seats {
    expect mail.for_client(seat.person()).count("rank: ") == players
  }
}
