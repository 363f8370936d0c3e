import ./hint { Hint }
import ./party { Move }

fn check_room(seed: Str, crowd: Crowd) {
  puzzle = generate(seed, crowd)

  // The spare room has only three guests, so this also shows that it wasn't needed.
  expect puzzle.start.witness_count() == crowd.guests
  expect puzzle.start.after(puzzle.solution).status == :gone
}

test "any text is a seed" (seed: Text) {
  set_time_limit(120s)
  check_room(seed, :cosy)
}

test "larger rooms have all of their guests, and a way out" {
  set_time_limit(120s)
  check_room("party {each(0..25)}", each(Crowd.lively, Crowd.heaving))
}

fn check_late_room(start: Party) {
  expect start.witness_count() == 6 and start.guests.size == 6
  expect start.guests.count(guest => guest.is_nosy) is 1 | 2

  var party = copy start, has_walked = false, has_stared = false
  for _ in 0..6 {
    :fool(guest, from) = Hint(party) else panic("the hints have given up")
    steps = Reach(party).steps_to(from) else panic("the footprints are out of reach")
    next = party.after(steps + [Move.wave(party.guests[guest].facing.opposite())])
    if next.waiter?.at != party.waiter?.at { has_walked = true }
    for i, earlier in party.guests {
      if next.guests[i].facing != earlier.facing { has_stared = true }
    }

    party = next
  }

  expect Hint(party) == :leave and has_walked and has_stared
}

test "on the hints' way out of a late party, the waiter moves and a nosy guest turns" {
  set_time_limit(120s)
  check_late_room(generate("party {each(0..60)}", :late).start)
}

test "the spare room for a late party is a late party too" {
  check_late_room(spare_room(:late).start)
}

test "a seed always makes the same room, and another seed makes another" {
  expect generate("trifle", :lively) == generate("trifle", :lively)
  expect generate("trifle", :lively) != generate("quiche", :lively)
}

// Writes a party as plan.stet reads one, with each guest's place in the list, which gives them
// their face. The door is above the first row.
fn floor_plan(party: Party) -> Text {
  room = party.room
  wall: List<Text> = List.filled_by(room.width, x => if x == room.door { "door" } else { "-" })
  words = wall + room.squares().map(at => word(party, at))
  words.map(it => it.pad_end(6)).chunks(room.width).map(row => "{row.join("").trim()}").join("\n")
}

fn word(party: Party, at: Square) -> Text {
  if at == party.you { return "you" }
  if party.room.furniture.first_where(it => it.at == at) is some(piece) { return piece.kind.name }
  if party.waiter is some(waiter) and waiter.at == at { return "W{symbol(waiter.heading)}" }
  i = party.guest_at(at) else return "."
  guest = party.guests[i]
  "{symbol(guest.facing)}{symbol(guest.facing.turned(guest.favors))}{if guest.is_nosy { "?" } else { "" }}{i}"
}

table symbol(direction: Direction) -> Str {
  :north => "^"
  :east  => ">"
  :south => "v"
  :west  => "<"
}

fn fingerprint(crowd: Crowd) -> u64 {
  seeds = List.filled_by(20, n => "damp flan {n * 47}") + ["2027-01-08", "x".repeat(40), "crème 🍸"]
  fnv.hash_64(seeds.map(seed => floor_plan(generate(seed, crowd).start)).join("\n\n"))
}

// People have links to these rooms, which were recorded when each crowd was first offered. If one
// of the next two tests fails, those links now lead elsewhere, so mend the code and not the test.
// The solver counts too, since its `luck` chooses among the drafts.
test "a seed makes the room that it always has" {
  expect floor_plan(generate("trifle", :cosy).start) == """
    -     -     -     door  -
    .     .     you   .     .
    .     .     ^>0   ^>3   .
    .     .     <^2   v>1   .
    music plant .     .     .
    """

  expect floor_plan(generate("trifle", :lively).start) == """
    door  -     -     -     -     -
    .     .     .     .     .     .
    .     .     ^>5   >^2   cake  you
    .     lamp  .     ^<3   cat   .
    .     <v4   <v0   v>1   .     .
    .     .     .     .     .     books
    """

  expect floor_plan(generate("trifle", :heaving).start) == """
    door  -     -     -     -     -     -
    .     .     .     .     .     punch .
    ^>0   >v3   .     >^6   >^7   .     .
    v>4   .     cat   .     >v5   music .
    .     v<1   >v2   .     .     lamp  you
    .     .     .     .     .     .     cake
    """
}

test "so do 23 other seeds, in each size" {
  set_time_limit(120s)
  expect fingerprint(:cosy) == 12871087299423956349
  expect fingerprint(:lively) == 594655103323314053
  expect fingerprint(:heaving) == 1371769327512710209
  expect fingerprint(:late) == 17711845653401309832
}
