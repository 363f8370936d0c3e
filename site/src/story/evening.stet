// The twelve rooms of the evening. They're a constant, so the build has to solve every one.
import ../rules/plan
import ../rules/puzzle { Puzzle }

pub data Chapter { title: Text, advice: Text, paint: Literal, puzzle: Puzzle }

pub const chapters: List<Chapter> = [
  Chapter {
    title: "The Hall",
    advice: "Stand where a guest is looking, check that someone is behind them, and wave.",
    paint: "#3f8f8a",
    puzzle: plan.puzzle(
      """
        plant .     .     .     lamp
        .     <^    .     .     .
        .     v>    .     >^    .
        you   .     .     .     .
        """,
      door: 2,
    ),
  },
  Chapter {
    title: "The Front Room",
    advice: "A pink arrow shows where each guest will shuffle. Don't let them box you in.",
    paint: "#5a7fb8",
    puzzle: plan.puzzle(
      """
        lamp  .     .     .     books
        .     ^<    .     >v    .
        .     <v    .     v<    .
        .     you   .     .     cat
        """,
      door: 3,
    ),
  },
  Chapter {
    title: "The Buffet",
    advice: "You can wave over anything low. A cake is no obstacle to humiliation.",
    paint: "#c98a3a",
    puzzle: plan.puzzle(
      """
        .     .     .     .     .     plant
        .     ^<    .     cake  .     .
        .     .     >v    punch >v    .
        you   <^    .     .     .     .
        """,
      door: 1,
    ),
  },
  Chapter {
    title: "The Study",
    advice: "You can't see through anything tall, but someone hiding behind it still counts as behind.",
    paint: "#4f7d55",
    puzzle: plan.puzzle(
      """
        books books .     .     .     lamp
        .     <v    ^>    .     .     .
        .     .     .     plant .     .
        .     v<    <v    .     >^    .
        you   .     .     .     .     .
        """,
      door: 4,
    ),
  },
  Chapter {
    title: "The Kitchen",
    advice: "If someone is in the way, a guest shuffles to the other side. Watch the arrows flip.",
    paint: "#4a9bb5",
    puzzle: plan.puzzle(
      """
        music .     .     .     .     plant
        .     .     <v    ^<    .     .
        .     .     .     .     .     .
        .     <^    .     >v    v<    .
        .     .     you   .     .     cake
        """,
      door: 2,
    ),
  },
  Chapter {
    title: "The Pantry",
    advice: "A guest with no room on either side has to blush on the spot.",
    paint: "#a8683f",
    puzzle: plan.puzzle(
      """
        books .     .     .     lamp
        .     .     ^>    >^    .
        .     punch .     cake  .
        .     <v    v>    v<    .
        .     .     you   .     .
        """,
      door: 1,
    ),
  },
  Chapter {
    title: "The Conservatory",
    advice: "Each shuffle makes one lineup and ruins another. Who still needs whom?",
    paint: "#6f9a4a",
    puzzle: plan.puzzle(
      """
        plant .     .     plant .     .
        .     <v    >^    .     .     .
        .     v>    .     >^    .     plant
        .     cat   <^    v<    .     .
        .     .     .     you   .     .
        """,
      door: 4,
    ),
  },
  Chapter {
    title: "The Dining Room",
    advice: "Someone has to be last. Work out who'll be left standing behind them.",
    paint: "#7a62a8",
    puzzle: plan.puzzle(
      """
        .     .     .     books .     .     lamp
        .     <v    .     .     .     .     .
        .     .     .     cake  <v    ^<    .
        .     <v    .     .     .     .     .
        cat   .     .     punch <^    >^    you
        """,
      door: 0,
    ),
  },
  Chapter {
    title: "The Dance Floor",
    advice: "Nobody is dancing. Everybody saw.",
    paint: "#3d4a94",
    puzzle: plan.puzzle(
      """
        lamp  .     .     .     .     music
        .     .     <v    .     ^<    .
        .     <v    .     >^    .     .
        .     v<    >^    .     >^    .
        you   .     .     .     .     .
        """,
      door: 3,
    ),
  },
  Chapter {
    title: "The Library",
    advice: "It's very quiet in here, which makes the pause worse.",
    paint: "#6b5a48",
    puzzle: plan.puzzle(
      """
        books books .     books .     .     lamp
        .     .     <v    .     ^<    .     .
        .     .     .     <^    cat   >v    .
        .     <^    v>    .     >v    .     .
        you   .     .     .     .     .     music
        """,
      door: 5,
    ),
  },
  Chapter {
    title: "The Speeches",
    advice: "The host would like to thank you all for waving.",
    paint: "#2f7a8c",
    puzzle: plan.puzzle(
      """
        plant .     .     .     .     .     lamp
        .     .     ^>    ^<    .     >v    .
        .     .     .     cake  <^    .     .
        .     .     <^    v>    <v    >^    .
        punch .     .     you   .     .     .
        """,
      door: 1,
    ),
  },
  Chapter {
    title: "The Long Goodbye",
    advice: "Ten witnesses, one door, and your taxi is outside.",
    paint: "#54467e",
    puzzle: plan.puzzle(
      """
        lamp  .     .     .     .     .     plant
        .     .     ^>    ^>    >^    .     .
        .     <v    music .     v<    >v    .
        .     .     .     v<    cake  >^    .
        .     .     <^    .     .     >v    .
        cat   .     .     you   .     .     punch
        """,
      door: 3,
    ),
  },
]
