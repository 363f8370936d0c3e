// The rooms of the evening. plan.stet explains their floor plans.
import ../rules/party { Party }
import ../rules/plan
import ../rules/puzzle { Puzzle }

pub data Chapter { title: Text, advice: Text, paint: Literal, start: Party }

pub fn Chapter.puzzle(self) -> Puzzle {
  Puzzle.solved(@start) else panic("this room has no way out")
}

pub const chapters: List<Chapter> = [
  Chapter {
    title: "The Hall",
    advice: "Stand where a guest is looking, check that someone is behind them, and wave.",
    paint: "#3f8f8a",
    start: plan.party(
      """
        plant .     .     .     lamp
        .     <^    .     .     .
        .     v>    .     >^    .
        you   .     .     .     .
        """,
      door: 2,
    ),
  },
  Chapter {
    title: "The Front Room",
    advice: "A pink arrow shows where each guest will shuffle. Don't let them box you in.",
    paint: "#5a7fb8",
    start: plan.party(
      """
        lamp  .     .     .     books
        .     ^<    .     >v    .
        .     <v    .     v<    .
        .     you   .     .     cat
        """,
      door: 3,
    ),
  },
  Chapter {
    title: "The Buffet",
    advice: "You can wave over anything low. A cake is no obstacle to humiliation.",
    paint: "#c98a3a",
    start: plan.party(
      """
        .     .     .     .     .     plant
        .     ^<    .     cake  .     .
        .     .     >v    punch >v    .
        you   <^    .     .     .     .
        """,
      door: 1,
    ),
  },
  Chapter {
    title: "The Study",
    advice: "You can't see through anything tall, but someone hiding behind it still counts as behind.",
    paint: "#4f7d55",
    start: plan.party(
      """
        books books .     .     .     lamp
        .     <v    ^>    .     .     .
        .     .     .     plant .     .
        .     v<    <v    .     >^    .
        you   .     .     .     .     .
        """,
      door: 4,
    ),
  },
  Chapter {
    title: "The Kitchen",
    advice: "If someone is in the way, a guest shuffles to the other side. Watch the arrows flip.",
    paint: "#4a9bb5",
    start: plan.party(
      """
        music .     .     .     .     plant
        .     .     <v    ^<    .     .
        .     .     .     .     .     .
        .     <^    .     >v    v<    .
        .     .     you   .     .     cake
        """,
      door: 2,
    ),
  },
  Chapter {
    title: "The Pantry",
    advice: "A guest with no room on either side has to blush on the spot.",
    paint: "#a8683f",
    start: plan.party(
      """
        books .     .     .     lamp
        .     .     ^>    >^    .
        .     punch .     cake  .
        .     <v    v>    v<    .
        .     .     you   .     .
        """,
      door: 1,
    ),
  },
  Chapter {
    title: "The Conservatory",
    advice: "Each shuffle makes one lineup and ruins another. Who still needs whom?",
    paint: "#6f9a4a",
    start: plan.party(
      """
        plant .     .     plant .     .
        .     <v    >^    .     .     .
        .     v>    .     >^    .     plant
        .     cat   <^    v<    .     .
        .     .     .     you   .     .
        """,
      door: 4,
    ),
  },
  Chapter {
    title: "The Dining Room",
    advice: "Someone has to be last. Work out who'll be left standing behind them.",
    paint: "#7a62a8",
    start: plan.party(
      """
        .     .     .     books .     .     lamp
        .     <v    .     .     .     .     .
        .     .     .     cake  <v    ^<    .
        .     <v    .     .     .     .     .
        cat   .     .     punch <^    >^    you
        """,
      door: 0,
    ),
  },
  Chapter {
    title: "The Dance Floor",
    advice: "Nobody is dancing. Everybody saw.",
    paint: "#3d4a94",
    start: plan.party(
      """
        lamp  .     .     .     .     music
        .     .     <v    .     ^<    .
        .     <v    .     >^    .     .
        .     v<    >^    .     >^    .
        you   .     .     .     .     .
        """,
      door: 3,
    ),
  },
  Chapter {
    title: "The Library",
    advice: "It's very quiet in here, which makes the pause worse.",
    paint: "#6b5a48",
    start: plan.party(
      """
        books books .     books .     .     lamp
        .     .     <v    .     ^<    .     .
        .     .     .     <^    cat   >v    .
        .     <^    v>    .     >v    .     .
        you   .     .     .     .     .     music
        """,
      door: 5,
    ),
  },
  Chapter {
    title: "The Speeches",
    advice: "The host would like to thank you all for waving.",
    paint: "#2f7a8c",
    start: plan.party(
      """
        plant .     .     .     .     .     lamp
        .     .     ^>    ^<    .     >v    .
        .     .     .     cake  <^    .     .
        .     .     <^    v>    <v    >^    .
        punch .     .     you   .     .     .
        """,
      door: 1,
    ),
  },
  Chapter {
    title: "The Long Goodbye",
    advice: "Ten witnesses, one door, and your taxi is outside.",
    paint: "#54467e",
    start: plan.party(
      """
        lamp  .     .     .     .     .     plant
        .     .     ^>    ^>    >^    .     .
        .     <v    music .     v<    >v    .
        .     .     .     v<    cake  >^    .
        .     .     <^    .     .     >v    .
        cat   .     .     you   .     .     punch
        """,
      door: 3,
    ),
  },
  Chapter {
    title: "The After-Party",
    advice: "The waiter counts as someone behind. Fool a guest, and he follows his chevrons one square.",
    paint: "#27605c",
    start: plan.party(
      """
        lamp  .     .     .     .
        .     W>    .     .     .
        .     .     ^>    .     you
        .     <v    v<    .     .
        .     .     .     .     .
        """,
      door: 3,
    ),
  },
  Chapter {
    title: "The Wine Cellar",
    advice: "If anything is in the waiter's way, he turns right round instead. That includes you.",
    paint: "#6d4a3c",
    start: plan.party(
      """
        plant .     .     .     .     books
        .     ^<    .     .     .     .
        .     .     .     ^<    >^    .
        .     <v    .     v>    .     .
        you   .     W>    .     .     punch
        """,
      door: 2,
    ),
  },
  Chapter {
    title: "The Landing",
    advice: "A nosy guest has opera glasses, and turns to face anyone you fool who shuffles into view.",
    paint: "#8a8a3c",
    start: plan.party(
      """
        lamp  .     .     .     .     .
        you   .     .     .     .     .
        .     <^    ^>?   .     .     .
        .     <^    .     .     >^    .
        .     .     .     .     .     .
        """,
      door: 2,
    ),
  },
  Chapter {
    title: "The Gallery",
    advice: "A nosy guest's arrow turns with them. Give them something to look at, or make sure that they miss it.",
    paint: "#46688f",
    start: plan.party(
      """
        lamp  .     .     .     .     plant
        .     .     ^<    >^    .     .
        .     .     <v?   cake  .     .
        .     <^    ^<?   v<    .     .
        cat   .     .     .     .     you
        """,
      door: 1,
    ),
  },
  Chapter {
    title: "The Midnight Feast",
    advice: "First the shuffle, then the waiter, and then the stares. Nobody can see through a waiter.",
    paint: "#2c4a6e",
    start: plan.party(
      """
        books .     .     .     .     .     lamp
        .     <^    .     .     >v    Wv    .
        .     <v    .     music ^<?   >^    .
        .     <^    .     ^<?   .     .     .
        .     you   .     .     .     .     cat
        """,
      door: 3,
    ),
  },
  Chapter {
    title: "Carriages at Dawn",
    advice: "Ten witnesses, three pairs of opera glasses and a waiter. Your taxi left hours ago.",
    paint: "#c9803f",
    start: plan.party(
      """
        plant .     .     .     .     .     lamp
        .     ^<    v<?   .     .     .     .
        .     <^    punch .     .     >^    .
        .     v<    v<?   .     cat   >^?   W^
        .     .     v<    .     .     >v    .
        music .     .     you   <v    .     cake
        """,
      door: 4,
    ),
  },
]
