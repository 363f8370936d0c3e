// Who is at the party. None of this affects the rules.
import ../rules/grid { Square }
import ../rules/party { Move, Party }
import ../rules/room { Room }

pub type Hair = bun | quiff | bob | curls | tufts | cap | party_hat | parting
pub type Extra = plain | glasses | moustache | pearls | bow_tie | tray

// No guest has any pink or red on them until they've been fooled.
pub table Person | called: Str | skin: Literal | top: Literal | hair: Hair | hair_color: Literal
    | extra: Extra {
  you     | "You"        | "#f0664e" | "#bf3a26" | :party_hat | "#5a3220" | :bow_tie
  maureen | "Maureen"    | "#9fd0e8" | "#3f62b0" | :bun       | "#f3f0ea" | :pearls
  clive   | "Clive"      | "#b9d875" | "#8a5a34" | :tufts     | "#6b625c" | :moustache
  priya   | "Priya"      | "#f7cf5a" | "#23867c" | :bob       | "#2f2838" | :plain
  desmond | "Desmond"    | "#7fcfb4" | "#e0a02c" | :quiff     | "#4a3020" | :glasses
  bernie  | "Bernie"     | "#a9b4f0" | "#4f9445" | :curls     | "#e8862f" | :plain
  keith   | "Keith"      | "#e8c070" | "#4a5a78" | :cap       | "#55763c" | :moustache
  oona    | "Oona"       | "#8fd68c" | "#5a55a8" | :bun       | "#5a3220" | :glasses
  femi    | "Femi"       | "#74b4e8" | "#f0c63e" | :curls     | "#2f2838" | :bow_tie
  gwen    | "Gwen"       | "#c9dd8a" | "#2f7fb0" | :bob       | "#b8682c" | :pearls
  vicar   | "The Vicar"  | "#b7cbd6" | "#3b3645" | :tufts     | "#f3f0ea" | :glasses
  tariq   | "Tariq"      | "#f2d98a" | "#6a8f3a" | :quiff     | "#2f2838" | :bow_tie
  dot     | "Dot"        | "#8adadc" | "#c98a2c" | :cap       | "#3f62b0" | :pearls
  waiter  | "The waiter" | "#d8d3c4" | "#26222c" | :parting   | "#26222c" | :tray
}

// Rooms start at different places in the guest list, so that the faces change.
fn invited(room: Room, index: Int) -> Person {
  people = Person.all.filter(person => person is not :you | :waiter)
  people[(room.door * 5 + room.furniture.size + index) % people.size]
}

// Those who stay keep the faces that they have in the full room.
pub fn guest(party: Party, index: Int) -> Person {
  is_after_gap = party.absentee_index is some(gap) and gap <= index
  invited(party.room, if is_after_gap { index + 1 } else { index })
}

pub fn guests(party: Party) -> List<Person> {
  List.filled_by(party.guests.size, i => guest(party, i))
}

// The guest who has been sent home, if any.
pub fn absentee(party: Party) -> Person? {
  claim (result is none) == (party.absentee_index is none)

  invited(party.room, try party.absentee_index)
}

// The guest or the waiter on this square.
pub fn standing_on(party: Party, square: Square) -> Person? {
  if party.waiter?.at == square { :waiter } else { guest(party, try party.guest_at(square)) }
}

// Nobody who stays takes on another's name or face.
pub proof fn faces_are_kept(full: Party, absentee_index: Int, was: Int, now: Int) {
  require full.status == :mingling
    and full.absentee_index is none
    and 0 <= absentee_index < full.guests.size
  require 0 <= was < full.guests.size and 0 <= now < full.guests.size - 1

  spec rest = full.without(absentee_index)
  claim if rest.guests[now].at == full.guests[was].at { guest(rest, now) == guest(full, was) }
}

// No move changes anyone's face, or brings back a guest who has gone home.
pub proof fn faces_last(before: Party, move: Move, i: Int) {
  claim guest(before.after_one(move), i) == guest(before, i)
  claim absentee(before.after_one(move)) == absentee(before)
}
