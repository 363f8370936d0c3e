// Names a room, by its number or by its seed, and makes it.
import unicode
import ../rules/generator { Crowd }
import ../rules/puzzle { Puzzle }
import ./cast { Person }
import ./evening { chapters }

pub type Invitation = room(Int) | gatecrash(seed: Text, crowd: Crowd)

pub fn Invitation.to_room(number: Int) -> Invitation? {
  if 1 <= number <= chapters.size { :room(number) } else { none }
}

// Each of these is typed in several ways. İ can also come as an I or an i with a separate dot.
const look_alikes: List<(Text, Text)> = [
  ("\"", "“ ” „ \u{201f} « »"),
  ("'", "‘ ’ ‚ ‛ ‹ ›"),
  ("ss", "ß ẞ"),
  ("i", "İ I\u{307} i\u{307}"),
]

// Keyboards differ in their capitals, spaces, quotes and accents, and that shouldn't lead to a
// different party.
pub fn Invitation.from_words(typed: Str, crowd: Crowd) -> Invitation? {
  var words = unicode.words(typed).join(" ")
  for (plain, others) in look_alikes {
    for other in others.words() { words = words.replace(other, plain) }
  }

  Invitation.from_link(unicode.nfc(unicode.lower(words)), crowd)
}

// This can't be as lenient as `from_words`, or a link that's been shared could
// change its room.
pub fn Invitation.from_link(written: Str, crowd: Crowd) -> Invitation? {
  seed = unicode.lower(unicode.trim(written))
  if seed.is_empty() { none } else { :gatecrash(seed, crowd) }
}

pub fn Invitation.caption(self) -> Text {
  match self {
    :room(number) => "Room {number} of {chapters.size}"
    :gatecrash(_, crowd) => "Gatecrashing a {crowd.name} party"
  }
}

// A seed's walls are painted like one of the first twelve rooms, however many more there are.
const seed_paints = 12

pub data Venue { invitation: Invitation, title: Text, advice: Text, paint: Literal, puzzle: Puzzle }

pub fn Invitation.venue(self) -> Venue {
  match self {
    :room(number) => {
      chapter = chapters[number - 1]
      Venue {
        invitation: self,
        title: chapter.title,
        advice: chapter.advice,
        paint: chapter.paint,
        puzzle: chapter.puzzle(),
      }
    }
    :gatecrash(seed, crowd) => Venue {
      invitation: self,
      title: "“{seed}”",
      advice: "You weren't even invited. Send a friend this page's address, and they'll get the same room.",
      paint: chapters[seed.bytes.sum(byte => Int(byte)) % seed_paints].paint,
      puzzle: generator.generate(seed, crowd),
    }
  }
}

// This is the full room unless `absentee` is one of its guests, and it can be solved without them.
pub fn Venue.puzzle_without(self, absentee: Person?) -> Puzzle {
  claim if absentee is none { result == @puzzle }
  claim result == @puzzle or cast.absentee(result.start) == absentee

  index = cast.guests(@puzzle.start).find_where(guest => guest == absentee) else return @puzzle
  @puzzle.without(index) else @puzzle
}

const manners: List<Text> = [
  "damp", "lukewarm", "tiny", "brave", "stale", "posh", "wobbly", "second",
]

const snacks: List<Text> = [
  "trifle", "quiche", "gherkin", "sherry", "flan", "olive", "crisp", "fondue",
]

pub fn random_seed() -> Text {
  "{manners[Random.below(manners.size)]} {snacks[Random.below(snacks.size)]} {Random.below(1000)}"
}
