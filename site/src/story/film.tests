import ../rules/plan
import ./narrator

test "the shuffle, the waiter's move and the stares are shown one at a time, in that order" {
  frames = shoot(plan.party(". you . .\n^>? ^> . ^>?\n. W> . ."), [:wave(:south)])
  expect frames[5..].map(frame => frame.party) == [
    plan.party(". you . .\n^>? . ^>* ^>?\n. W> . ."),
    plan.party(". you . .\n^>? . ^>* ^>?\n. . W> ."),
    plan.party(". you . .\n>v? . ^>* <^?\n. . W> ."),
  ]
  expect frames[5..].map(narrator.comment) == [
    "Clive blames an old cricket injury.",
    "The waiter glides right.",
    "Maureen and Priya turn to stare at Clive.",
  ]
}

test "a film ends where the rules do" (moves: List<Move>) {
  start = plan.puzzle(each("you <v <^*\n. . .", "you <v Wv\n^>?* . .")).start
  expect (shoot(start, moves).last()?.party else start) == start.after(moves)
}
