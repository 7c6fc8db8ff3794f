// One game, from the deal to the ranking.
part privacy

import random
import ./command { Name }
import ./computer
import ./gear { Fault, Gear, Shift, Teeth }
import ./hand { Hand }
import ./road { Road, Route }

pub const min_players = 3
pub const max_players = 6
const copies_of_each_size = 5
const hand_size = 10

pub type Refusal = not_your_turn | not_in_hand | illegal(Fault)

data Rider { name: Name, hand: Hand }

pub type Game {
  racing: List<Rider>,  // in the order of their turns, from whose turn it is now
  pub readonly finished: List<Name> = [],  // those who emptied their hands, from the first
  pub readonly abandoned: List<Name> = [],  // those who gave up, from the latest
  roads: List<Road>,  // from the current road
  pub readonly gear: Gear,
  passes: Int = 0,  // how many at the end of `racing` have just passed
}
  claim 1 <= @racing.size <= 6 and @roads.size == 12
  claim 0 <= @passes < @racing.size
  claim @racing.all_distinct(rider => rider.name)
  claim every rider in @racing { not rider.hand.is_empty() }
  claim every road: Road { @roads.has(road) }
  // The chain on the table always fits.
  claim 34 <= @gear.front + @gear.rear <= 50

// The seed decides the order of play, the hands and the order of the roads.
pub fn deal(names: [Name], seed: Int) -> Game {
  require min_players <= names.size <= max_players
  proved require names.all_distinct(name => name)
  claim every name: Name {
    result.times_ranked(name) == names.count(each => each == name)
  }

  claim every name in names { result.is_racing(name) }
  claim result.racing.size == names.size and result.passes == 0
  claim every rider in result.racing { rider.hand.size() == 10 }
  claim result.gear == result.roads[0].start()

  var rng = random.new(seed), order = copy names, roads = copy Road.all[..]
  var cards = gear.sizes.flat_map(size => List.filled(copies_of_each_size, size))
  rng.shuffle(edit order)
  rng.shuffle(edit roads)
  rng.shuffle(edit cards)

  racing = List.filled_by(order.size, at => Rider {
    name: order[at],
    hand: Hand(cards[at * hand_size..(at + 1) * hand_size].sorted()),
  })

  proof permutation_distinct(order, names, name => name)
  prove racing.map(rider => rider.name) == order
  prove every name: Name {
    racing.count(rider => rider.name == name) == order.count(each => each == name)
  }

  Game { racing, gear: roads[0].start(), roads }
}

// The last rider isn't made to play out their hand alone.
pub fn Game.is_over(self) -> Bool { @racing.size == 1 }

pub fn Game.on_turn(self) -> Name { @racing[0].name }

pub fn Game.road(self) -> Road { @roads[0] }

pub fn Game.route(self) -> Route { Route { road: @roads[0], next: @roads[1] } }

// Best first. The order of those who are still racing means nothing until the game is over.
pub fn Game.ranking(self) -> List<Name> {
  claim result[@finished.size..][..@racing.size] == @racing.map(rider => rider.name)
  claim result.size == @finished.size + @racing.size + @abandoned.size
  claim every at, name in @finished { result[at] == name }
  claim every at, name in @abandoned { result[result.size - @abandoned.size + at] == name }
  claim every name: Name { result.count(each => each == name) == @times_ranked(name) }

  @finished + @racing.map(rider => rider.name) + @abandoned
}

spec fn Game.times_ranked(self, name: Name) -> Int {
  @finished.count(each => each == name)
    + @racing.count(rider => rider.name == name)
    + @abandoned.count(each => each == name)
}

spec fn Game.cards_left(self) -> Int { @racing.sum(rider => rider.hand.size()) }

// Those who have passed since the last shift on this road, from the first to do so.
spec fn Game.passers(self) -> [Rider] { @racing[@racing.size - @passes..] }

pub fn Game.is_racing(self, name: Name) -> Bool { @racing.any(rider => rider.name == name) }

pub spec fn Game.allows(self, name: Name, shift: Shift) -> Bool {
  @racing.size > 1
    and @racing[0].name == name
    and hand.can_pay(@racing[0].hand.cards(), shift)
    and gear.is_legal(@gear, @gear.after(shift), @roads[0].slope)
}

// Whether this is a true reason to refuse the shift. Out of turn, no other reason is given.
pub spec fn Game.may_refuse(self, name: Name, shift: Shift, reason: Refusal) -> Bool {
  has_turn = @racing.size > 1 and @racing[0].name == name
  match reason {
    :not_your_turn => not has_turn
    :not_in_hand => has_turn and not hand.can_pay(@racing[0].hand.cards(), shift)
    :illegal(fault) =>
      has_turn and gear.is_at_fault(@gear, @gear.after(shift), @roads[0].slope, fault)
  }
}

fn Game.is_turn_of(self, name: Name) -> Bool { not @is_over() and @on_turn() == name }

// What this player may play right now, which is nothing if it isn't their turn.
pub fn Game.shifts(self, name: Name) -> List<Shift> {
  claim every shift: Shift { result.has(shift) == @allows(name, shift) }
  claim result.all_distinct(shift => shift)

  if not @is_turn_of(name) { return [] }
  hand.legal_shifts(@racing[0].hand.cards(), @gear, @road().slope)
}

pub fn Game.play(edit self, name: Name, shift: Shift) fails Refusal {
  claim succeeds == (old self).allows(name, shift)
  claim if fails Refusal(reason) { (old self).may_refuse(name, shift, reason) }
  claim @abandoned == old @abandoned
  claim every anyone: Name { @times_ranked(anyone) == (old self).times_ranked(anyone) }
  claim if fails { identical(self, old self) }
  claim if succeeds {
    @gear == (old @gear).after(shift) and @roads == old @roads and @passes == 0
  }

  claim if succeeds { @cards_left() < (old self).cards_left() }

  // The others move up with their hands as they were. The player has paid for the shift, and either
  // goes to the back or, with no cards left, takes the best place that is still free.
  claim if succeeds {
    others = (old @racing)[1..]
    before = (old @racing)[0].hand.cards()
    if @finished == old @finished {
      last = @racing[@racing.size - 1]
      @racing == others + [last]
        and last.name == name
        and not last.hand.is_empty()
        and every card: Teeth {
          hand.copies(last.hand.cards(), card) == hand.copies(before, card) - hand.cost(shift, card)
        }
    } else {
      @racing == others
        and @finished == old @finished + [name]
        and every card: Teeth { hand.copies(before, card) == hand.cost(shift, card) }
    }
  }

  if not @is_turn_of(name) { fail Refusal.not_your_turn }
  if not hand.holds(@racing[0].hand.cards(), shift) { fail Refusal.not_in_hand }
  next = @gear.after(shift)
  if gear.fault(@gear, next, @road().slope) is some(fault) { fail Refusal.illegal(fault) }

  var rider = @racing.remove(0)
  rider.hand.pay(shift)
  if rider.hand.is_empty() { @finished.push(name) } else { @racing.push(rider) }
  @gear = next
  @passes = 0
}

// Returns whether the chain dropped, which it does once everyone has passed in a row. Then the same
// rider leads on the next road.
pub fn Game.pass(edit self, name: Name) -> Bool fails Refusal {
  claim succeeds == (old @racing.size > 1 and (old @racing)[0].name == name)
  claim if fails { identical(self, old self) }
  claim succeeds or fails :not_your_turn
  claim if succeeds {
    every viewer: Name { @seen_by(viewer) == (old self).seen_by(viewer).after_pass() }
  }

  claim if succeeds { result == (old @passes + 1 == old @racing.size) }
  claim @finished == old @finished and @abandoned == old @abandoned
  claim every anyone: Name { @times_ranked(anyone) == (old self).times_ranked(anyone) }
  claim if succeeds and result {
    @racing == old @racing
      and @passes == 0
      and @roads == (old @roads)[1..] + [(old @roads)[0]]
      and @gear == @roads[0].start()
  }

  claim if succeeds and not result {
    @racing == (old @racing)[1..] + [(old @racing)[0]]
      and @passers() == (old self).passers() + [(old @racing)[0]]
      and @passes == old @passes + 1
      and @roads == old @roads
      and @gear == old @gear
  }

  if not @is_turn_of(name) { fail Refusal.not_your_turn }
  if @passes + 1 == @racing.size {
    @drop_chain()
    return true
  }

  @racing.push(@racing.remove(0))
  @passes += 1
  false
}

fn Game.drop_chain(edit self) {
  @roads.push(@roads.remove(0))
  @gear = @roads[0].start()
  @passes = 0
}

// Whether the game is going on, and the rider whose turn it is has a shift to play.
pub fn Game.offers_shift(self) -> Bool {
  claim result == any shift: Shift { @allows(@racing[0].name, shift) }

  not @shifts(@on_turn()).is_empty()
}

// What a computer would play in this turn.
pub fn Game.computer_shift(self) -> Shift {
  proved require @offers_shift()
  claim @allows(@racing[0].name, result)
  claim every shift: Shift {
    if @allows(@racing[0].name, shift) {
      not computer.is_better(shift, result, @gear, @roads[0].slope)
    }
  }

  computer.choose(@shifts(@on_turn()), @gear, @road().slope)
}

// A pass that the server made. If it dropped the chain, there's a new route.
pub data ForcedPass { name: Name, new_route: Route? }

// Passes for each rider who has no shift, until the turn rests with one who has. That takes at most
// the rest of this road and one round of the deck, which is 13 roads for six riders.
pub fn Game.pass_while_stuck(edit self) -> List<ForcedPass> {
  require not @is_over()
  claim terminates
  claim never panics
  claim @offers_shift() and result.size <= 13 * 6
  claim before Game.pass(stuck, _) { not stuck.offers_shift() }
  claim @racing.size == old @racing.size and every rider in @racing { (old @racing).has(rider) }
  claim @finished == old @finished and @abandoned == old @abandoned
  claim @cards_left() == (old self).cards_left()
  claim every anyone: Name { @times_ranked(anyone) == (old self).times_ranked(anyone) }

  // These are ordinary passes, and nothing but their number depends on anyone's cards.
  claim every viewer: Name {
    before = (old self).seen_by(viewer)
    @seen_by(viewer) == before.after_passes(result.size)
      and result == before.forced_passes(result.size)
  }

  // One rider's first card opens the road `goal`. The chain drops `drops_left` more times before
  // that road begins, and it can't drop again without the turn coming to that rider.
  spec rider = @racing[0]
  spec card = rider.hand.cards()[0]
  spec goal = road.opened_by(card)
  spec var at = 0
  spec var drops_left = if @roads[0] == goal { 12 } else { @roads.find(goal) else 0 }
  var forced = List<ForcedPass>()
  while not @offers_shift() {
    invariant @racing.size == old @racing.size and every each in @racing { (old @racing).has(each) }
    invariant @finished == old @finished and @abandoned == old @abandoned
    invariant @cards_left() == (old self).cards_left()
    invariant every anyone: Name { @times_ranked(anyone) == (old self).times_ranked(anyone) }
    invariant 0 <= at < @racing.size and @racing[at] == rider
    invariant 0 <= drops_left <= 12 and @roads[drops_left % 12] == goal
    invariant drops_left > 0 or (@gear == goal.start() and at < @racing.size - @passes)
    invariant forced.size + 6 * drops_left + @racing.size - @passes <= 13 * 6
    invariant every viewer: Name {
      @seen_by(viewer) == (old self).seen_by(viewer).after_passes(forced.size)
    }

    invariant every viewer: Name {
      forced == (old self).seen_by(viewer).forced_passes(forced.size)
    }

    decreases 13 * 6 - forced.size

    prove if drops_left == 0 and at == 0 {
      @allows(rider.name, :front(card)) or @allows(rider.name, :rear(card))
    }

    name = @on_turn()
    has_dropped = @pass(name) catch _ { panic("the rider whose turn it is may pass") }
    forced.push(ForcedPass { name, new_route: if has_dropped { @route() } else { none } })
    spec drops_left -= Int(has_dropped)
    spec at = if has_dropped { at } else if at == 0 { @racing.size - 1 } else { at - 1 }
  }

  forced
}

// Plays every hand as a computer would, until the game is over.
pub fn Game.play_out(edit self) {
  claim terminates
  claim never panics
  claim @is_over() and @abandoned == old @abandoned and (old @finished).is_prefix_of(@finished)
  claim every anyone: Name { @times_ranked(anyone) == (old self).times_ranked(anyone) }
  claim before Game.play(riding, _, shift) {
    riding.offers_shift() and shift == riding.computer_shift()
  }

  claim never uses Game.pass except [Game.pass_while_stuck]

  while not @is_over() {
    decreases @cards_left()

    _ = @pass_while_stuck()
    @play(@on_turn(), @computer_shift()) catch _ { panic("a computer chooses a legal shift") }
  }
}

// Takes a rider out of the race, in any turn, and gives them the worst place that is still free.
// Returns whether the chain dropped, because theirs was the only pass that was missing. Then the
// rider who passed last leads.
pub fn Game.abandon(edit self, name: Name) -> Bool {
  require not @is_over(), @is_racing(name)
  claim @finished == old @finished and @abandoned == [name] + old @abandoned
  claim every rider in @racing { (old @racing).has(rider) }
  claim every anyone: Name { @times_ranked(anyone) == (old self).times_ranked(anyone) }
  spec others = (old @racing).filter(rider => rider.name != name)
  spec passers = (old self).passers().filter(rider => rider.name != name)
  claim result == (others.size > 1 and passers.size == others.size)

  // The others keep their order and their hands, so the turn moves only if it was the leaver's.
  claim if not result {
    @racing == others and @roads == old @roads and @gear == old @gear
  }

  claim if not @is_over() and not result { @passers() == passers }
  claim if result {
    @racing == [passers[passers.size - 1]] + others[..others.size - 1]
      and @passes == 0
      and @roads == (old @roads)[1..] + [(old @roads)[0]]
      and @gear == @roads[0].start()
  }

  at = @racing.find_where(rider => rider.name == name) else panic("the rider is racing")
  had_passed = at >= @racing.size - @passes
  passes = if had_passed { @passes - 1 } else { @passes }
  @racing.remove(at)
  @abandoned.insert(0, name)
  if passes < @racing.size {
    @passes = passes
    return false
  }

  @passes = 0
  if @is_over() { return false }
  @racing.insert(0, @racing.remove(@racing.size - 1))
  @drop_chain()
  true
}

// All that one player may know. Other modules can reach a hand only through this, `shifts` and
// `computer_shift`.
pub data View {
  route: Route,
  gear: Gear,
  hand_sizes: List<(Name, Int)>,  // of those who are racing, from whose turn it is
  hand: List<Teeth>,
}

pub fn Game.view(self, name: Name) -> View {
  claim every rider in @racing { rider.name != name or result.hand == rider.hand.cards() }
  claim @is_racing(name) or result.hand.is_empty()
  claim result.route.road == @roads[0] and result.route.next == @roads[1] and result.gear == @gear
  claim result.hand_sizes.size == @racing.size
  claim every at, rider in @racing {
    result.hand_sizes[at].0 == rider.name and result.hand_sizes[at].1 == rider.hand.size()
  }

  View {
    route: @route(),
    gear: @gear,
    hand_sizes: @racing.map(rider => (rider.name, rider.hand.size())),
    hand: match @racing.find_where(rider => rider.name == name) {
      some(at) => @racing[at].hand.cards()
      none => []
    },
  }
}
