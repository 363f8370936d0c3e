import ../rules/party { Move }
import ../rules/plan

fn script(text: Str, moves: [Move]) -> List<Text> {
  film.shoot(plan.party(text), moves).map(comment)
}

test "a fooled guest waves, waits, looks round, blushes and shuffles" {
  expect script("you <v <v\n. . .", [:wave(:east)]) == [
    "You wave.",
    "Up goes Maureen's arm.",
    "…",
    "Maureen looks round.",
    "Oh.",
    "Maureen was only checking her bun.",
  ]
}

test "a wave that fails is explained" {
  expect script("you <v", [:wave(:east)]).last()
    == "Maureen had nobody behind them, so you must have meant it."
  expect script("you >v", [:wave(:east)]) == ["Maureen isn't facing you, and misses it."]
  expect script("you >v", [:wave(:west)])
    == ["There's nobody in sight that way. You turn it into a stretch."]
}

test "a step says who can see you, or why you can't leave" {
  expect script(">v . <v\n. you .", [:step(:north)])
    == ["Clive and Maureen are looking right at you."]
  expect script("you >v >v*", [:step(:north)]) == ["You can't leave yet. Not with 1 witness."]
}

test "only the last remark sends you to the door" {
  expect script("W> you <^ ^>?*", [:wave(:east)])[5..] == [
    "Maureen was only checking her bun.",
    "You're in the waiter's way. He turns on his heel.",
    "Clive turns to stare at Maureen. That's everyone. Head for the door.",
  ]
}

test "nothing is said of a nosy guest who was looking already" {
  expect script("you <^ <^? W>", [:wave(:east)]).last()
    == "The waiter can't get through. He turns on his heel."
}
