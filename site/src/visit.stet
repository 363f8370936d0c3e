// Which room you're in, and how the page's address spells it. People share addresses, so each has
// to go on leading to the same room.
import router
import ./progress
import ./rules/generator { Crowd }
import ./story/cast { Person }
import ./story/invitation { Invitation }

// With an absentee, the game is only practice.
pub data Visit { invitation: Invitation, absentee: Person? }

pub fn Visit.new(invitation: Invitation, absentee: Person? = none) -> Visit {
  Visit { invitation, absentee }
}

pub fn Visit.address(self) -> Href {
  full_room: Href = match @invitation {
    :room(number) => "?room={number}"
    :gatecrash(seed, crowd) => "?seed={seed}&crowd={crowd.name}"
  }

  if @absentee is some(person) { "{full_room}&without={person.name}" } else { full_room }
}

// An address that names no room leads to the first one that hasn't been finished.
pub fn Visit.from_address() -> Visit {
  crowd = Crowd.from_name(router.query("crowd") else "") else Crowd.lively
  invitation = Invitation.from_link(router.query("seed") else "", crowd)
    else Invitation.to_room(router.query("room")?.to_int() else 0)
    else Invitation.room(progress.first_unfinished_room() else 1)
  Visit { invitation, absentee: Person.from_name(router.query("without") else "") }
}
