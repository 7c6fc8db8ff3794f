// Starting a game, and playing it to its end.
import tasks
import server/scenarios { close }
import ../main {
  connect, deal_trio, first_shift, lines_after, receive, seat, send, start_trio, take_turn, trio,
  under_way, who_was_asked, with_server,
}

with scenarios

test "a game needs a table of three, and then takes nobody else" {
  with_server(() => {
    connect("di")
    expect send("di", "start\npass\nfront 20\n") == "refused: join a table first\n".repeat(3)
    seat(["ann", "bob"])
    expect send("ann", "start\n") == "refused: a game needs at least three players\n"
    expect send("ann", "front 20\n") == "refused: no game is under way\n"
    seat(["cy"])
    expect send("cy", "start\n").starts_with("start: ")
    expect send("di", "join di\n") == under_way
  })
}

test "players who start at once get one deal" {
  with_server(() => {
    seat(trio)
    replies = simulate(only: [], () => tasks.map(trio, name => send(name, "start\n")))
    expect replies.all(reply => reply.count("start: ") == 1)
    expect replies.count(reply => reply.contains("refused: a game is under way")) == 2
  })
}

test "three players play to a ranking, and start again" {
  with_server(() => {
    seat(trio)
    var heard = deal_trio(), story = ""
    while who_was_asked(heard) is not none {
      heard = take_turn(heard)
      story.add(heard[0])
    }

    finishers = lines_after(story, "finished: ").map(line => Text(line.cut(' ').0))
    loser = trio.first_where(name => not finishers.has(name)) else panic("someone is last")
    for text in heard {
      expect lines_after(text, "rank: ") == ["1 {finishers[0]}", "2 {finishers[1]}", "3 {loser}"]
    }

    expect send("bob", "start\n").starts_with("start: ")
  })
}

test "when everyone sends the same shift at once, only the leader's is played" {
  with_server(() => {
    (leader, prompt) = start_trio()
    shift = first_shift(prompt)
    replies = simulate(only: [], () => tasks.map(trio, name => send(name, "{shift}\n")))
    for at, reply in replies {
      expect lines_after(reply, "played: ")[0].starts_with("{leader}, {shift}, ")
      expect reply.contains("refused: ") == (trio[at] != leader)
    }
  })
}

test "a refused play leaves the hand and the turn as they were" {
  with_server(() => {
    (leader, prompt) = start_trio()
    expect send(leader, "both 10 10\nboth 32 32\nfront 11\n").count("refused: ") == 3
    looked = send(leader, "look\n")
    expect lines_after(looked, "hand: ") == lines_after(prompt, "hand: ").last_items(1)
    expect lines_after(looked, "shift: ") == lines_after(prompt, "shift: ")
  })
}

test "hanging up in your turn hands it on at once" {
  with_server(() => {
    (leader, _) = start_trio()
    close(leader)
    heard = trio.filter(name => name != leader).map(name => receive(name))
    expect heard.all(text => text.starts_with("left: {leader}\n"))
    expect heard.count(text => text.contains("go: ")) == 1
  })
}
