test "an outbox stops growing at its limit, and says why" {
  var state = Lobby { turn_time: 60s }, tx = Tx.for_test()
  client = state.connect()
  for _ in 0..1000 { state.tell(edit tx, client, "x".repeat(63)) }
  outbox = state.take_outbox(client)
  expect outbox.is_last
  expect outbox.text == "{"x".repeat(63)}\n".repeat(512) + "bye: you fell too far behind\n"
}

test "nothing is left of a game once its players have hung up" {
  var state = Lobby { turn_time: 60s }, tx = Tx.for_test()
  clients = [state.connect(), state.connect(), state.connect()]
  for client in clients { state.run(edit tx, client, :join("p{client}", "main")) }
  state.run(edit tx, clients[0], :start)
  for client in clients {
    state.disconnect(edit tx, client)
    state.disconnect(edit tx, client)  // A cleanup may run twice.
  }

  expect state.clients.is_empty() and state.rooms.is_empty()
}
