// Clients who stop typing, or stop reading.
import tasks
import server/scenarios { checkpoint, wait, write_bytes, write_bytes_until }
import ../main { connect, receive, seat, send, stop_reading, too_long, trio, with_server }

with scenarios

type Minutes = Int where 0 <= it <= 30

test "only a client without a seat is dropped for silence" {
  with_server(() => {
    seat(["ann"])
    connect("lurker")
    wait(11m)
    expect receive("lurker") == "bye: you were silent for too long\n"
    expect send("ann", "quit\n") == "bye: thanks for riding\n"
  })
}

test "losing a seat after a long wait at the table leaves ten minutes to take another" {
  with_server(() => {
    seat(trio)
    wait(20m)
    _ = send("ann", "start\n")
    wait(7m)

    // At least one of the two who have typed nothing for all this time has lost their seat.
    heard = trio.map(name => receive(name))
    expect heard.all(text => not text.contains("bye: "))
    wait(4m)
    expect trio.all(name => not receive(name).contains("bye: "))
    wait(6m)
    for at, name in trio {
      expect (receive(name) == "bye: you were silent for too long\n")
        != heard[at].contains("over: ")
    }
  })
}

test "half a line, typed after a long wait, doesn't keep a connection open without a seat" {
  with_server(() => {
    seat(trio)
    wait(30m)
    for name in ["bob", "cy"] { _ = send(name, "lo") }
    _ = send("ann", "start\n")
    wait(20m)

    // At least one of the two has been without a seat for 13 minutes.
    expect ["bob", "cy"].any(name => receive(name).ends_with("bye: you were silent for too long\n"))
  })
}

test "a line that never ends doesn't keep a connection open without a seat" {
  with_server(() => {
    connect("ann")
    expect send("ann", "x".repeat(300)) == too_long
    for _ in 0..9 { expect write_bytes("ann", "x".repeat(300), 1m).bytes() == "" }
    wait(1m)
    expect receive("ann") == "bye: you were silent for too long\n"
  })
}

test "whatever was typed in a seat, and when, the connection lasts ten minutes after losing it" (
  before: Minutes,
  after: Minutes,
) {
  text = each("", "\n", "lo", "look\n", "look\nlo")
  with_server(() => {
    seat(["ann", "bob", "dealer"])
    wait(1m * before)
    for name in ["ann", "bob"] { _ = send(name, text) }
    wait(1m * after)
    _ = send("dealer", "start\nquit\n")

    // One of the two misses a second turn, and the other wins.
    heard = tasks.map(["ann", "bob"], name => {
      write_bytes_until(name, "", 5m, reply => reply.bytes().contains("away: ")).bytes()
    })

    since = checkpoint()
    loser = if heard[0].contains("away: ann") { "ann" } else { "bob" }
    expect write_bytes(loser, "", 1h).bytes() == "bye: you were silent for too long\n"
    expect 599_000 < checkpoint().at - since.at < 601_000
  })
}

test "a player who stops reading is dropped, and doesn't delay the table" {
  with_server(() => {
    seat(["deaf", "ann"])
    stop_reading("deaf")
    for _ in 0..40 {
      expect send("ann", "leave\njoin ann\n".repeat(2)).count("joined: ann\n") == 2
      wait(1s)
    }

    wait(2m)
    expect receive("ann") == "left: deaf\ntable: main has ann\n"
  })
}
