// Clients who join, pass or talk as fast as they can.
import tasks
import server/scenarios { checkpoint, close, wait, write_bytes, write_bytes_until }
import ../command { Command }
import ../main {
  deal_trio, first_shift, lines_after, longest_remark, new_road, receive, seat, send, send_until,
  start_trio, take_turn, trio, with_server,
}
import ../words

with scenarios

type Stage = before_a_game | during_a_game | after_finishing
type Script = List<Command> where 1 <= it.size <= 8

// Starts a game in which the others only pass, and plays it until ann's hand is empty.
fn let_ann_finish() {
  var heard = deal_trio()
  while not heard[0].contains("finished: ann") { heard = take_turn(heard, passers: trio[1..]) }
}

// The match has to cover every command, so that a new one is tried here too.
fn typed(wanted: Command, name: Str) -> Text {
  match wanted {
    :join(_, _) => "join {name}\n"
    :bot => "bot\n"
    :unbot => "unbot\n"
    :start => "start\n"
    :play(shift) => "{words.shift(shift)}\n"
    :pass => "pass\n"
    :look => "look\n"
    :say(remark) => "say {remark.first_bytes(252)}\n"
    :leave => "leave\n"
    :help => "help\n"
    :quit => "quit\n"
  }
}

test "whatever others type, over and over, a player is sent little enough for a slow line" (
  stage: Stage,
  script: Script,
) {
  with_server(() => {
    seat(trio)
    match stage {
      :before_a_game => {}
      :during_a_game => _ = send("ann", "start\n")
      :after_finishing => let_ann_finish()
    }

    since = checkpoint()
    _ = tasks.map(trio[1..], name => {
      lines = script.map(wanted => typed(wanted, name)).join("")

      // Those who quit come back on a new connection.
      (connections, repeats) = if script.has(:quit) { (100, 1) } else { (1, 600) }
      tasks.map_index(connections, i => {
        send(if i == 0 { name } else { "{name}{i}" }, lines.repeat(repeats))
      })
    })

    heard = receive("ann")
    expect heard.size <= 24_000 + 4 * (checkpoint().at - since.at)  // That's 4 KB a second.
  })
}

test "a stranger who keeps coming and going can't get a player disconnected" {
  with_server(() => {
    seat(["ann", "stranger"])
    _ = send("stranger", "leave\njoin stranger\n".repeat(1500))
    wait(2s)
    expect send("ann", "quit\n").ends_with("bye: thanks for riding\n")
  })
}

test "seating and unseating computers can't get a player disconnected" {
  cycle = each("unbot\nbot\n", "unbot\nbot\nleave\njoin stranger\n")
  with_server(() => {
    seat(["ann", "stranger"])
    _ = send("stranger", "bot\n".repeat(4) + cycle.repeat(1500))
    wait(2s)
    heard = send("ann", "quit\n")
    expect heard.size <= 24_000 and heard.ends_with("bye: thanks for riding\n")
  })
}

test "riders who keep passing can't get a player who has finished disconnected" {
  with_server(() => {
    seat(trio)
    let_ann_finish()
    _ = tasks.map(trio[1..], name => send(name, "pass\n".repeat(4000)))
    wait(2s)
    expect send("ann", "quit\n").ends_with("bye: thanks for riding\n")
  })
}

test "a client that passes too fast is slowed down, and loses none of its lines" {
  with_server(() => {
    _ = start_trio()
    since = checkpoint()
    heard = tasks.map(trio, name => {
      lines = "pass\n".repeat(600) + "help\n"
      write_bytes_until(name, lines, 2m, reply => reply.bytes().contains("help: ")).bytes()
    })

    // While one waits, the others use up their passes out of turn.
    var most = 0
    for at, name in trio {
      text = heard[at].utf8_lossy().cut_text("help: ").0
      news = text.replace("refused: it isn't your turn\n", "")
      passes = news.count("passed: {name}\n") + news.count(new_road)
      expect passes + text.count("refused: it isn't your turn\n") == 600
      expect news.size <= 24_000 + 4 * (checkpoint().at - since.at)
      most = max(most, news.size)
    }

    expect most > 16_000
  })
}

test "a flood of talk can't get a player disconnected, or keep them from talking and playing" {
  remark = each("x", longest_remark)
  with_server(() => {
    (leader, prompt) = start_trio()
    others = trio.filter(name => name != leader)
    _ = tasks.map(others, name => send(name, "say {remark}\n".repeat(60_000 / (remark.size + 5))))
    wait(20s)
    expect not receive(leader).contains("bye: ")
    heard = write_bytes(leader, "say {longest_remark}\n{first_shift(prompt)}\n", 10ms).bytes()
    expect heard.contains("said: {leader}, {longest_remark}\n")
    expect heard.contains("played: {leader}, ")
  })
}

test "strangers can't flood a table with talk by coming back on new connections" {
  ending = each("leave\n", "quit\n", "say {longest_remark}\n".repeat(10))
  with_server(() => {
    seat(["ann"])
    since = checkpoint()
    var heard = 0
    for round in 0..40 {
      _ = tasks.map_index(5, i => {
        name = "stranger{round}x{i}".pad_end(16, 'x')
        _ = write_bytes(name, "join {name}\nsay {longest_remark}\n{ending}", 10ms)
        close(name)
      })

      heard += write_bytes("ann", "", 10ms).bytes().size
      expect heard <= 24_000 + 4 * (checkpoint().at - since.at)
    }

    expect send("ann", "quit\n").ends_with("bye: thanks for riding\n")
  })
}

test "a client that talks too fast is slowed down, and loses none of its lines" {
  with_server(() => {
    seat(["ann", "bob"])
    remarks = List.filled_by(100, i => "{i}".pad_start(225, 'x'))
    since = checkpoint()
    heard = tasks.map(["ann", "bob"], name => {
      lines = if name == "ann" { remarks.map(remark => "say {remark}\n").join("") } else { "" }
      send_until(name, lines, ["x99\n"])
    })

    for text in heard { expect lines_after(text, "said: ann, ") == remarks }

    // Each line counts as 250 bytes. After the first 8 KB, she and the table have 500 a second
    // each.
    expect 16_000 <= checkpoint().at - since.at <= 17_000
  })
}

test "a client whose talk is being slowed still gets its news at once" {
  with_server(() => {
    seat(["ann", "bob"])
    _ = send("ann", "say {longest_remark}\n".repeat(100))
    for _ in 0..10 {
      _ = write_bytes("bob", "say slow down\n", 10ms)
      expect write_bytes("ann", "", 10ms).bytes().contains("said: bob, slow down\n")
    }
  })
}

test "a paste of 8 KB isn't slowed, whatever is said at another table" {
  with_server(() => {
    seat(["ann"])
    seat(["cy"], "hill")
    _ = send("cy", "say {longest_remark}\n".repeat(100))
    expect send("ann", "say {longest_remark}\n".repeat(29) + "look\n")
      == "said: ann, {longest_remark}\n".repeat(29) + "table: main has ann\n"
  })
}

test "hanging up with a backlog of talk frees the seat" {
  with_server(() => {
    seat(["ann", "bob"])
    _ = send("ann", "say {longest_remark}\n".repeat(100))
    close("ann")
    wait(2s)
    expect receive("bob").ends_with("left: ann\ntable: main has bob\n")
  })
}
