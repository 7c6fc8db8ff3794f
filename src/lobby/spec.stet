// The terms that the lobby's claims use. None of this runs.
part of lobby

// Whether the outbox has gained just this text, or if that doesn't fit, its start and a goodbye.
spec fn Outbox.has_gained(self, earlier: Outbox, text: [u8]) -> Bool {
  whole = earlier.text + text
  kept = @text.size - too_far_behind.size
  if earlier.is_last {
    self == earlier
  } else if @is_last {
    whole.size > 32 * 1024
      and kept >= 0
      and @text[..kept].is_prefix_of(whole)
      and @text[kept..] == too_far_behind
  } else {
    @text == whole
  }
}

// What a reader has to be sent when someone talks.
spec fn Lobby.talk_for(self, reader: ClientId, speaker: ClientId, remark: Remark) -> [u8] {
  if @clients.get(speaker)?.room is some(name) and @rooms.get(name) is some(seating) {
    if @clients.get(reader)?.room == name { seating.said_line(speaker, remark) } else { "" }
  } else {
    if reader == speaker { "refused: join a table first\n" } else { "" }
  }
}

spec fn Lobby.has_same_tables(self, earlier: Lobby) -> Bool {
  every name: Name {
    match earlier.rooms.get(name) {
      some(was) => @rooms.get(name) is some(after) and after.is_same_table(was)
      none => not @rooms.has(name)
    }
  }
}
