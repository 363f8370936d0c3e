// Which room to play. It's kept in the page's address, so that it can be sent to someone.
import ./evening { Chapter, chapters }

pub type Invitation = room(Int)

pub fn Invitation.to_room(number: Int) -> Invitation? {
  if 1 <= number <= chapters.size { :room(number) } else { none }
}

pub fn Invitation.address(self) -> Href {
  match self {
    :room(number) => "?room={number}"
  }
}

pub fn Invitation.caption(self) -> Text {
  match self {
    :room(number) => "Room {number} of {chapters.size}"
  }
}

pub fn Invitation.chapter(self) -> Chapter {
  match self {
    :room(number) => chapters[number - 1]
  }
}
