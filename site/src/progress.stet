// The best result in each room of the evening, which the browser remembers.
import json { Json }
import storage
import ./rules/game { Position }
import ./story/evening

// A star is for a room in which nobody waved twice.
pub data Result { has_star: Bool, turns: Int }
Result is Json

// The rooms are numbered from 1.
data Results { by_room: Map<Int, Result> = Map() }
Results is Json

live saved = storage.slot("everybody-waves-once.results", Results {})

pub fn best(room: Int) -> Result? { @saved.value.by_room.get(room) }

pub fn first_unfinished_room() -> Int? {
  for room in 1..=evening.chapters.size {
    if best(room) is none { return room }
  }

  none
}

pub fn record(room: Int, end: Position) {
  // Practice never changes a saved result.
  proved require end.party.absentee_index is none

  latest = Result { has_star: end.repeats == 0, turns: end.turns }
  @saved.change(it => {
    edit kept = it.by_room.get_or_insert(room, latest)
    if rank(latest) < rank(kept) { kept = latest }
  })
}

fn rank(result: Result) -> (Bool, Int) { (not result.has_star, result.turns) }
