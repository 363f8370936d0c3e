// The rules of the game: who stands where, and what a step or a wave does to them.
import ./brief
import ./grid { Direction, Hand, Square }
import ./room { Room }

// A guest shuffles toward the hand that they `favor`, if there's room on that side. A nosy one
// turns to stare at whoever else is fooled.
pub data Guest {
  at: Square,
  facing: Direction,
  favors: Hand,
  is_pink: Bool = false,
  is_nosy: Bool = false,
}

pub fn Guest.is_facing(self, square: Square) -> Bool { @at.leads_to(square, @facing) }

// He isn't a guest or a witness. He walks only when a guest is fooled.
pub data Waiter { at: Square, heading: Direction }

pub fn Waiter.ahead(self) -> Square { @at.next(@heading) }

pub type Move = step(Direction) | wave(Direction)

// Here and in Status, a guest is known by their place in the party's list.
pub type Reaction = fooled(Int) | chats(Int) | looks_elsewhere(Int) | waiter_ignores | nobody_there
pub type Status = mingling | cornered(Int) | gone

// A guest who has been sent home is the absentee, and `absentee_index` is the place that they had
// in the full room's list.
pub type Party {
  pub readonly room: Room,
  pub readonly you: Square,
  pub readonly guests: List<Guest>,
  pub readonly waiter: Waiter?,
  pub readonly status: Status,
  pub readonly absentee_index: Int? = none,
}
  // Everyone has a square of floor to themselves.
  claim @room.is_floor(@you)
  claim every guest in @guests { @room.is_floor(guest.at) and guest.at != @you }
  claim stand_apart(@guests)
  claim if @waiter is some(waiter) {
    @room.is_floor(waiter.at)
      and waiter.at != @you
      and every guest in @guests { guest.at != waiter.at }
  }
  // You never get away while there's a witness.
  claim if @status == :gone {
    every guest in @guests { guest.is_pink }
  }

fn stand_apart(guests: [Guest]) -> Bool {
  every i in 0..guests.size {
    every j in 0..guests.size { i == j or guests[i].at != guests[j].at }
  }
}

fn is_unclaimed(square: Square, room: Room, you: Square, guests: [Guest]) -> Bool {
  room.is_floor(square) and square != you and not guests.any(guest => guest.at == square)
}

// This is none unless everyone has a square of floor to themselves.
pub fn Party.of(room: Room, you: Square, guests: List<Guest>, waiter: Waiter? = none) -> Party? {
  claim (result is not none)
    == (room.is_floor(you)
      and stand_apart(guests)
      and every guest in guests { room.is_floor(guest.at) and guest.at != you }
      and if waiter is some(him) { is_unclaimed(him.at, room, you, guests) })

  claim if result is some(party) {
    party.room == room
      and party.you == you
      and party.guests == guests
      and party.waiter == waiter
      and party.status == :mingling
  }

  if not room.is_floor(you) or not stand_apart(guests) { return none }
  if guests.any(guest => not room.is_floor(guest.at) or guest.at == you) { return none }
  if waiter is some(him) and not is_unclaimed(him.at, room, you, guests) { return none }
  Party { room: copy room, you, guests, waiter, status: :mingling }
}

// The same party with one guest sent home. Only one is ever away.
pub fn Party.without(self, index: Int) -> Party {
  require @status == :mingling and @absentee_index is none and 0 <= index < @guests.size

  claim result.room == @room and result.you == @you and result.waiter == @waiter
  claim result.status == :mingling and result.absentee_index == index
  claim result.guests.size == @guests.size - 1
  claim every i, guest in result.guests {
    guest == @guests[if i < index { i } else { i + 1 }]
  }

  claim every guest in result.guests { guest.at != @guests[index].at }

  Party { ..self, guests: @guests[..index] + @guests[index + 1..], absentee_index: index }
}

pub fn Party.is_all_pink(self) -> Bool { @guests.all(guest => guest.is_pink) }

pub fn Party.witness_count(self) -> Int { @guests.count(guest => not guest.is_pink) }

pub fn Party.guest_at(self, square: Square) -> Int? {
  @guests.find_where(guest => guest.at == square)
}

// Whether a guest or the waiter stands on a square that passes this test.
fn Party.has_someone(self, is_wanted: fn(Square) -> Bool) -> Bool {
  @guests.any(guest => is_wanted(guest.at)) or (@waiter is some(waiter) and is_wanted(waiter.at))
}

// Your own square counts as vacant. You're in front of anyone you fool, so never in their way.
pub fn Party.is_vacant(self, square: Square) -> Bool {
  claim result
    == (@room.is_floor(square)
      and @waiter?.at != square
      and every guest in @guests { guest.at != square })

  @room.is_floor(square) and not @has_someone(at => at == square)
}

// Once everyone is pink they let you squeeze past, or their shuffles could keep you from the door.
pub fn Party.is_passable(self, square: Square) -> Bool {
  if @is_all_pink() { @room.is_floor(square) } else { @is_vacant(square) }
}

// Returns false if the move can't be made, and then nothing has changed.
pub fn Party.play(edit self, move: Move) -> Bool {
  claim if not result { identical(self, old self) }
  claim if old @status != :mingling { not result }
  claim @room == old @room
    and @guests.size == old @guests.size
    and @absentee_index == old @absentee_index

  // A wave is always made, and on the spot. A step takes you one square, if nothing stops it.
  claim if old @status == :mingling {
    match move {
      :wave(_) => result and @you == old @you
      :step(direction) if brief.can_step(old self, direction) =>
        result and brief.distance(old @you, direction, @you) == 1
      :step(_) => result == (@status == :gone) and @you == old @you
    }
  }

  // Whoever is fooled turns pink and lands where they were going to, and each nosy guest who can
  // then see them turns to face them. Whoever lets you past takes the square that you left. No
  // other guest changes at all.
  spec outcome = match move {
    :wave(direction) if old @status == :mingling => (old self).reaction(old @you, direction)
    else => Reaction.nobody_there
  }

  claim every i, guest in old @guests {
    if outcome == :fooled(i) {
      @guests[i] == Guest { ..guest, at: (old self).landing(guest), is_pink: true }
    } else if outcome is :fooled(fooled) and guest.is_nosy {
      brief.is_stare(self, guest, @guests[i], @guests[fooled].at)
    } else if move is :step(direction) and brief.lets_you_past(old self, direction, guest.at) {
      @guests[i] == Guest { ..guest, at: old @you }
    } else {
      @guests[i] == guest
    }
  }

  // The waiter takes one pace when a guest is fooled, and keeps his heading when he lets you past.
  // Nothing else moves him or turns him.
  claim match old @waiter {
    none => @waiter is none
    some(waiter) => if outcome is :fooled(_) {
      @waiter is some(after) and brief.is_pace(self, waiter, after)
    } else if move is :step(direction) and brief.lets_you_past(old self, direction, waiter.at) {
      @waiter == Waiter { ..waiter, at: old @you }
    } else {
      @waiter == waiter
    }
  }

  // A chat finishes you, and nothing else does.
  claim every i: Int {
    if old @status == :mingling { (@status == :cornered(i)) == (outcome == :chats(i)) }
  }

  // The door lets you out as soon as everyone is pink.
  claim if old @status == :mingling {
    (@status == :gone)
      == (move == :step(:north)
        and old @you == Square { x: @room.door, y: 0 }
        and every guest in @guests { guest.is_pink })
  }

  if @status != :mingling { return false }
  match move {
    :step(direction) => @step(direction)
    :wave(direction) => {
      @wave(direction)
      true
    }
  }
}

pub fn Party.after(self, moves: [Move]) -> Party {
  claim result == brief.played(self, moves)

  var party = copy self
  for n, move in moves {
    // Without this, the proofs that use `after` have to assume that it returns.
    invariant party == brief.played(self, moves[..n])

    _ = party.play(move)
  }

  party
}

// This is how a claim speaks of `play`, since it can't call a method that edits.
pub fn Party.after_one(self, move: Move) -> Party {
  var party = copy self
  _ = party.play(move)
  party
}

fn Party.step(edit self, direction: Direction) -> Bool {
  ahead = @you.next(direction)
  if @you == @room.doormat() and direction == :north and @is_all_pink() {
    @status = :gone
  } else if @is_passable(ahead) {
    if @guest_at(ahead) is some(i) { @guests[i].at = @you }
    if edit @waiter is some(waiter) and waiter.at == ahead { waiter.at = @you }
    @you = ahead
  } else {
    return false
  }

  true
}

fn Party.wave(edit self, direction: Direction) {
  match @reaction(@you, direction) {
    :fooled(i) => {
      @embarrass(i)
      @move_waiter()
      @turn_heads(i)
    }
    :chats(i) => @status = :cornered(i)
    :looks_elsewhere(_) | :waiter_ignores | :nobody_there => return
  }
}

// How things stand once a fooled guest has shuffled, and then once the waiter has moved. The page
// shows these on the way to the end of the wave.
pub fn Party.stages(self, fooled: Int) -> (Party, Party) {
  require @guests[fooled].is_facing(@you)

  var party = copy self
  party.embarrass(fooled)
  shuffled = copy party
  party.move_waiter()
  (shuffled, party)
}

fn Party.embarrass(edit self, fooled: Int) {
  // Otherwise they might shuffle onto you.
  require @guests[fooled].is_facing(@you)

  @guests[fooled] = Guest { ..@guests[fooled], at: @landing(@guests[fooled]), is_pink: true }
}

fn Party.move_waiter(edit self) {
  waiter = @waiter else return
  @waiter = if is_unclaimed(waiter.ahead(), @room, @you, @guests) {
    Waiter { ..waiter, at: waiter.ahead() }
  } else {
    Waiter { ..waiter, heading: waiter.heading.opposite() }
  }
}

fn Party.turn_heads(edit self, fooled: Int) {
  spectacle = @guests[fooled].at
  @guests =
    @guests.map(guest => Guest { ..guest, facing: @stare(guest, spectacle) else guest.facing })
}

// The way that this guest would turn to look at someone, if they're nosy and have a clear view.
fn Party.stare(self, guest: Guest, at: Square) -> Direction? {
  if not guest.is_nosy { return none }
  way = try guest.at.direction_to(at)
  if @can_see(guest.at, way, at) and not is_between(@you, guest.at, at, way) { way } else { none }
}

// What would come of standing on `from` and waving in this direction.
pub fn Party.reaction(self, from: Square, direction: Direction) -> Reaction {
  claim if result is :fooled(i) | :chats(i) | :looks_elsewhere(i) { 0 <= i < @guests.size }
  claim every i, guest in @guests {
    (result == :fooled(i))
      == (brief.faces(guest, from)
        and brief.is_seen(self, from, direction, guest.at)
        and brief.has_someone_behind(self, guest))
  }

  claim every i, guest in @guests {
    (result == :chats(i))
      == (brief.faces(guest, from)
        and brief.is_seen(self, from, direction, guest.at)
        and not brief.has_someone_behind(self, guest))
  }

  claim (result == :waiter_ignores)
    == (@waiter is some(waiter) and brief.is_seen(self, from, direction, waiter.at))

  if @waiter is some(waiter) and @can_see(from, direction, waiter.at) { return :waiter_ignores }
  i = @guests.find_where(guest => @can_see(from, direction, guest.at)) else return :nobody_there
  seen = @guests[i]
  if seen.facing != direction.opposite() { return :looks_elsewhere(i) }
  if @has_someone(at => seen.at.leads_to(at, direction)) { :fooled(i) } else { :chats(i) }
}

// The guest in this direction, if any, who would see you wave.
pub fn Party.watcher(self, direction: Direction) -> Int? {
  if @reaction(@you, direction) is :fooled(i) | :chats(i) { i } else { none }
}

fn Party.can_see(self, from: Square, direction: Direction, square: Square) -> Bool {
  from.leads_to(square, direction)
    and not @has_someone(at => is_between(at, from, square, direction))
    and not @room.furniture.any(
      piece => piece.kind.is_tall and is_between(piece.at, from, square, direction)
    )
}

fn is_between(middle: Square, from: Square, to: Square, direction: Direction) -> Bool {
  from.leads_to(middle, direction) and middle.leads_to(to, direction)
}

// The way that this guest would shuffle if they were fooled now, or none if they're wedged in.
pub fn Party.shuffle(self, guest: Guest) -> Direction? {
  claim result != guest.facing and result != guest.facing.opposite()
  claim (result is none)
    == every hand: Hand { not @is_vacant(guest.at.next(guest.facing.turned(hand))) }

  // They take the side that they favor whenever it's free, and never a side that isn't.
  claim every way: Direction {
    if brief.favors(guest, way) and brief.has_room(self, guest.at, way) { result == way }
  }

  claim if result is some(way) { brief.has_room(self, guest.at, way) }

  favored = guest.facing.turned(guest.favors)
  if @is_vacant(guest.at.next(favored)) { return favored }
  if @is_vacant(guest.at.next(favored.opposite())) { return favored.opposite() }
  none
}

pub fn Party.landing(self, guest: Guest) -> Square {
  claim match @shuffle(guest) {
    some(direction) => brief.distance(guest.at, direction, result) == 1
    none => result == guest.at
  }

  if @shuffle(guest) is some(direction) { guest.at.next(direction) } else { guest.at }
}

// Walking up to a guest never changes the way that they'll shuffle.
pub proof fn shuffle_ignores_you(before: Party, after: Party, guest: Guest) {
  require before.room == after.room
    and before.guests == after.guests
    and before.waiter == after.waiter

  claim before.shuffle(guest) == after.shuffle(guest)
}

// Whatever you wave at, the waiter ends up where he was or on the square that he was heading for.
// He never arrives or vanishes, and never both walks and turns.
pub proof fn waiter_is_no_surprise(before: Party, direction: Direction) {
  claim match (before.waiter, before.after_one(:wave(direction)).waiter) {
    (some(was), some(now)) => now.at == was.at
      or (brief.distance(was.at, was.heading, now.at) == 1 and now.heading == was.heading)
    (none, none) => true
    else => false
  }
}

// No move makes a guest nosy, changes the hand that they favor or makes them a witness again. Only
// a nosy guest ever turns, on the spot, and never while you're just walking about.
pub proof fn guest_is_no_surprise(before: Party, move: Move, i: Int) {
  require 0 <= i < before.guests.size

  spec was = before.guests[i]
  spec now = before.after_one(move).guests[i]
  claim now.is_nosy == was.is_nosy and now.favors == was.favors and (now.is_pink or not was.is_pink)
  claim now.facing == was.facing or (was.is_nosy and now.at == was.at and move is :wave(_))
}
