// Every remark: the commentary on each frame, the hints, and why a click was refused.
import ../rules/grid { Direction, Square }
import ../rules/hint { Hint }
import ../rules/party { Party }
import ./cast { Person }
import ./film { Act, Frame, News }
import ./response { Refusal }

pub const opening = "Everybody saw."

pub fn comment(frame: Frame) -> Text {
  party = frame.party
  if party.status is :cornered(i) {
    return "{name(party, i)} had nobody behind them, so you must have meant it."
  }

  match frame.beat {
    :bump => if party.you == party.room.doormat() and frame.heading == :north {
      "You can't leave yet. Not with {party.witness_count().with_noun("witness", "witnesses")}."
    } else {
      "“Sorry. Sorry.” There's no way through."
    }
    :squash => "Squish. That never happened."
    :hesitate(news) =>
      "{news.map(item => on_news(party, item)).join(" ")} Wave again if you mean it."
    :wave => on_wave(party, frame.heading)
    :reply(i, act) => on_reply(frame, i, act)
    :serve => sign_off(frame, on_serve(frame))
    :stare(i) => sign_off(frame, on_stare(frame, i))
    :rest | :step | :approach => on_arrival(party)
  }
}

pub fn name(party: Party, guest: Int) -> Text { cast.guest(party, guest).called }

pub fn whisper(party: Party, hint: Hint) -> Text {
  match hint {
    :fool(guest, from) if from == party.you => "Wave at {name(party, guest)}, from where you are."
    :fool(guest, from) =>
      "Stand on the footprints at {from.label()}, and wave at {name(party, guest)}."
    :leave => "Click the door, or step up from the doormat."
    :dead_end => "There's no way out from here with one wave each. Try undoing."
  }
}

pub fn explain(refusal: Refusal) -> Text {
  match refusal {
    :out_of_reach => "You can't get there from here."
    :out_of_line(person) => "{person.called} isn't in your row or column."
    :in_the_way(person) => "{person.called} is in the way, and would think that you meant them."
  }
}

// What a screen reader says of a square.
pub fn describe(party: Party, square: Square) -> Text {
  contents: Text = if party.guest_at(square) is some(i) {
    describe_guest(party, i)
  } else if party.waiter is some(waiter) and waiter.at == square {
    "the waiter, heading {waiter.heading.word}"
  } else if party.room.furniture.first_where(piece => piece.at == square) is some(piece) {
    "{if piece.kind.is_tall { "tall" } else { "low" }} {piece.kind.noun}"
  } else if square == party.you {
    "you"
  } else if square == party.room.doormat() {
    "doormat"
  } else {
    "floor"
  }

  "{square.label()}: {contents}"
}

fn describe_guest(party: Party, index: Int) -> Text {
  guest = party.guests[index]
  sort = if guest.is_nosy { ", nosy" } else { "" }
  color = if guest.is_pink { ", pink" } else { "" }
  shuffle = party.shuffle(guest)?.word else "nowhere"
  "{name(party, index)}{sort}{color}, faces {guest.facing.word}, shuffles {shuffle}"
}

fn on_arrival(party: Party) -> Text {
  if party.status == :gone { return "You slip out into the night." }
  if party.is_all_pink() {
    return "Everyone is pink, and will let you past. Head for the door."
  }

  watchers =
    Direction.all.filter_map(direction => party.watcher(direction)).map(i => name(party, i))
  match watchers {
    [] => "You edge along, looking at nothing."
    [one] => "{one} is looking right at you."
    else => "{watchers.join(" and ")} are looking right at you."
  }
}

fn on_news(party: Party, news: News) -> Text {
  match news {
    :guest_turned(i) => "{name(party, i)} has turned."
    :arrow_turned(i) => "{name(party, i)}'s arrow has changed."
    :waiter_moved => "The waiter has moved."
    :waiter_turned(heading) => "The waiter has turned round, and is heading {heading.word}."
  }
}

fn on_wave(party: Party, direction: Direction) -> Text {
  match party.reaction(party.you, direction) {
    :fooled(_) | :chats(_) => "You wave."
    :looks_elsewhere(i) => "{name(party, i)} isn't facing you, and misses it."
    :waiter_ignores => "The waiter ignores you. Nobody has ever caught his eye."
    :nobody_there => "There's nobody in sight that way. You turn it into a stretch."
  }
}

fn on_reply(frame: Frame, guest: Int, act: Act) -> Text {
  person = cast.guest(frame.party, guest)
  match act {
    :greeting => "Up goes {person.called}'s arm."
    :pause => "…"
    :glance => "{person.called} looks round."
    :blush => if frame.earlier.guests[guest].is_pink { "Oh no. Not again." } else { "Oh." }
    :shuffle => sign_off(frame, "{person.called} {excuse(person)}.")
  }
}

fn on_serve(frame: Frame) -> Text {
  waiter = frame.party.waiter else panic("there's nobody to serve")
  if waiter.at != frame.earlier.waiter?.at { return "The waiter glides {waiter.heading.word}." }
  if frame.earlier.waiter?.ahead() == frame.party.you {
    "You're in the waiter's way. He turns on his heel."
  } else {
    "The waiter can't get through. He turns on his heel."
  }
}

fn on_stare(frame: Frame, fooled: Int) -> Text {
  party = frame.party
  var names = List<Text>()
  for i in 0..party.guests.size {
    if frame.is_turning(i) { names.push(name(party, i)) }
  }

  verb = if names.size == 1 { "turns" } else { "turn" }
  "{names.join(" and ")} {verb} to stare at {name(party, fooled)}."
}

fn sign_off(frame: Frame, remark: Str) -> Text {
  is_over = frame.party.is_all_pink() and not frame.has_sequel
  if is_over { "{remark} That's everyone. Head for the door." } else { "{remark}" }
}

table excuse(person: Person) -> Str {
  :maureen                => "was only checking her bun"
  :clive                  => "blames an old cricket injury"
  :priya                  => "asks if anyone else saw that moth"
  :desmond                => "tries to hail a taxi, indoors"
  :bernie                 => "turns it into a sort of dance"
  :keith                  => "has a feel of the ceiling"
  :oona                   => "says that she's drying her nails"
  :femi                   => "decides to move abroad"
  :gwen                   => "reaches for a shelf that isn't there"
  :vicar                  => "passes it off as a blessing"
  :tariq                  => "is just looking for a signal"
  :dot or :you or :waiter => "will be thinking about this at 3 a.m. for years"
}

pub table small_talk(person: Person) -> Str {
  :maureen                => "Now, have I told you about my other hip?"
  :clive                  => "Which way did you come? Oh, you never want to go that way."
  :priya                  => "I had the strangest dream. It's in four parts."
  :desmond                => "It's less of a podcast, and more of a journey."
  :bernie                 => "You don't remember me, do you? Go on. Guess."
  :keith                  => "People think that all grout is the same."
  :oona                   => "There are only nine hundred photos. This is the airport."
  :femi                   => "The rules are simple, once you've learned the trading phase."
  :gwen                   => "My sourdough starter is called Alan."
  :vicar                  => "Just the person! It's about the roof."
  :tariq                  => "I don't like to bring up the marathon, but."
  :dot or :you or :waiter => "I won't keep you. It all began in 1974."
}
