# Everybody Waves Once

You waved back at someone who meant the person behind you. This is a puzzle, in plasticine, about tricking every witness into doing the same. It has eighteen rooms, and makes more from any seed.

Click the floor to walk, a guest to wave, and the door to leave. Or step with the arrow keys, and wave with WASD or with Shift and an arrow. Z undoes, R starts over and H gives a hint. **Gatecrash** makes a room from a seed, and the page's address is the sure way to share it. The browser remembers your options and your best result in each of the eighteen rooms. It doesn't remember a game in progress, so a reload or a visit to another room starts it again.

    stet run --watch       # serves it at http://127.0.0.1:8080
    stet test --scripts    # needs Node 22.15 or later, and Chromium
    slow/marks.sh          # reads the arrows off more screenshots, in just over a minute
    stet prove
    stet release           # writes the site to site/dist

It's HTML and SVG, written in Stet. Stet's pages are experimental, and this one has only been tried in Chromium. The letter keys need a Latin keyboard layout, and holding H down can tie up room 12 for seconds.

## Clicking

- A click on any part of someone, including what they wear or carry, is a click on them. Where two overlap, it's the one in front. A click on yourself does nothing.
- Anywhere else, it's a click on that square, even through an arrow or furniture. Bare floor walks you there, and the floor that someone is standing on counts as them.
- A click on someone never fools anyone else. If a nearer guest would answer the wave, it isn't made, and a remark says who's in the way. If the waiter is in between, or a guest who isn't facing you, the wave takes a turn and changes nothing.

## Small windows

In any window at least 320 CSS pixels wide, however short or zoomed in, a square is at least 32 wide. The page then scrolls down if it has to, but never sideways. Under 528 pixels' width it has a phone's single column, whichever way up it is.

## Typed seeds

With the same crowd, typing the same words makes the same room. Just these are treated alike:

- A capital and its small letter, as Unicode lowers it for no language in particular. Also, ß and ẞ count as ss, and İ and its lower case i̇ count as i.
- Any run of spaces, of any kind, and one space. Those at either end are dropped.
- “ ” „ ‟ « » and `"`.
- ‘ ’ ‚ ‛ ‹ › and `'`.
- A letter with an accent, whether it's one character or two. That's Unicode's NFC.

No rule suits every language, so `« hallo »` isn't `«hallo»`, ı isn't i, and é isn't e. Send the address to be sure. A seed in an address is only trimmed and put in lower case, so that old links keep their rooms.

## The after-party

Rooms 13 and 14 have a waiter, 15 and 16 have nosy guests, and 17 and 18 have both. None of their stars could be earned if the waiter stood still, or if the nosy guests never turned.

- **The waiter** carries a tray. He isn't a guest or a witness, but he takes up a square, blocks views, steps and shuffles, and counts as someone behind. A wave at him takes a turn and does nothing. Each time a guest is fooled, even a pink one, he goes one square the way that his black and white chevrons point, after their shuffle. If a wall, furniture, a guest or you is there, he turns right round instead. Once every guest is pink he changes places with you, and keeps his heading.
- **A nosy guest** has opera glasses and a plume, and follows all the rules for guests. When another guest is fooled, and the shuffle and the waiter's move are over, each nosy guest who can see that guest turns to face them, and stays so. That takes the same row or column, with no person (you included) and nothing tall between. They do it even when pink. They favor the same hand, so their arrow turns with them.
- **Gatecrash's Late crowd** has six guests, one or two of them nosy, and a waiter. On the way out that the hints give, he moves and a nosy guest turns.

An address that names a room must always lead to that same room, and saved results and options must always still open.

## Sending one home

**Send one home** lets you practice any room with one guest fewer. It lists the room's guests, but not the waiter.

- Choosing a guest is a visit to another room, whose card says who has gone home. Only one is ever away, and **Everyone stays** gives the full room. Rooms and Gatecrash always lead to full rooms.
- Choosing what you already have only closes the list. In Rooms, choosing the room that you're in starts it over.
- Once a turn has been played, a list that offers a change warns that it will lose this game. That goes by whether there's anything to undo, so it still warns after Start over.
- The address gains the name in lower case, as in `?room=12&without=vicar`. Anything else after `without=` is ignored.
- Everyone who stays has the same name, face, square, facing, favored hand and nosiness as in the full room. The furniture, the door, the waiter and you start as they did.
- Getting out earns no star, and never changes a saved result. The ending leads to the full room.
- **A guest has to stay if the room couldn't be solved without them,** with one wave each, since hints have to lead out of every room. They're listed, but can't be chosen, and an address that names them gives the full room.

## Where the brief was open

- **Can a pink guest be fooled again?** Yes, since the brief says "exactly when". They can come over to chat, too. No room needs a second wave from anyone, and you earn a star by doing without.
- **What if a guest isn't facing you?** They miss the wave, whoever is or isn't behind them.
- **What if there's no room to shuffle?** Each guest favors one side, and takes the other if that's blocked. If both are, they blush on the spot, and a cross says so beforehand.
- **What blocks a line?** Guests, the waiter and tall furniture block your view. Nothing stops someone farther along from counting as behind.
- **What if the pink guests are between you and the door?** Once everyone is pink, a guest that you step into changes places with you, since the brief says that you can leave.
- **Does a fooled guest stay turned round?** No, it's only a glance.
- **Can you wave at someone else during the pause?** Yes, unless anything that's still to be shown turns that guest or their arrow. Then the wave only ends the pause, so that you see the change first, even if you press twice. It's held back in the same way if the waiter is about to walk off, so that a wave at him would reach a guest, or a wave that relied on him would finish you. So is a wave that would fool someone while his turning round is still to be shown. A wave that's held back takes no turn, and a remark says what has changed. A second wave along the same line is ignored until the shuffle is over.
- **Does Next room skip the rooms that you've finished?** Only after the last room.

## The rules, and how they're kept

These rules are proved:

- A wave fools a guest exactly when they face you, you can see them, and a guest or the waiter stands in line behind them. With nobody behind them, they come to chat. That finishes you, and nothing else does.
- A fooled guest turns pink and moves one square sideways, to the side that they favor if it's free, or else to the other. They stay put only if both sides are blocked. Where you stand makes no difference to that direction.
- The waiter then goes one square the way he's heading, or turns right round if a wall, furniture, a guest or you is there. Nothing else turns him, and nothing else moves him but your squeezing past.
- However far the picture is behind the game, the rule for holding a wave back lets none through that would send the waiter any way but the one that's showing. That the page follows that rule, and draws his chevrons the right way, is only tested.
- Each other nosy guest who can then see the fooled guest turns to face them, and keeps their square, their color and the hand that they favor. No other guest changes.
- A step takes you one square that way whenever it's free. If a guest or the waiter is there and every guest is pink, the two of you change places. Otherwise you stay where you are. A wave never moves you. Once you're finished or have left, no move does anything.
- Nobody ever shares a square, or stands on furniture or outside the room.
- You leave exactly when you step up from the doormat with everyone pink.
- A game makes each move by those rules, in order. A wave or a step takes one turn, and a bump takes none. A repeat is counted exactly when a pink guest is fooled again.
- Starting over gives the room as it began, with no turns or repeats.
- After any run of moves and fresh starts, however long, undoing each puts back the whole game, including the score. Undoing everything gets you to the start.
- Sending a guest home takes away just that guest. The others keep their names, faces, squares, facings, favored hands and nosiness, and the furniture, the door, the waiter and you start as they did. No move changes a face, or brings the guest back.
- A game in which a guest is away is never saved as a result.

**That a room can be solved is checked each time one is made.** A search proposes a way out, with one wave for each witness, and the check plays it through. It's proved that no room can be played without passing that check, even with a guest away, and that the check never refuses a good way out. The search itself is only tested, so it isn't proved to find a way out whenever there is one. A test solves all eighteen rooms. If a seed's drafts all failed it would get a spare room, though no seed that we've tried does.

The proofs don't cover how a key, a click or an address becomes a move or a room, or what's drawn. Nor do they rule out a crash or a hang. These are only tested:

- **That you can get to the door once everyone is pink.** Every order of one wave each is tried, in the eighteen rooms and in forty from seeds.
- **That the picture shows the position, and its arrows are right.** One test plays all eighteen rooms through the page, and checks each shuffle against the way that its arrow was turned. Another plays four rooms at random, with undo, starting over and pink guests fooled again, and reads the picture back as it goes, including the waiter's heading and the nosy guests.
- **That each arrow can be seen.** `stet test --scripts` runs site/test/marks.sh, which recognizes the pink arrows and crosses by their pixels, in one laptop picture and one phone picture of room 12. slow/marks.sh has to be run by hand. It also reads that room during a pause, beside a hint and with everyone pink, and room 18 at the start and halfway through. `stet test` lists all of these as not run, since it's the scripts that run them. A dotted arrow and the waiter's chevrons are checked only for the way that they're turned.
- **That a click lands on whoever is drawn there, and fools nobody else.** In Chromium, a test clicks the lumps of plasticine that stick out of people's squares, in rooms 16 to 18. Another clicks everyone in line with you, from each square where a wave could fool someone at the start of three rooms.
- **That the room stays big enough, and every button can be reached.** Four rooms are measured in Chromium, in 21 windows from 320 by 60 up, and so are the cards that end a game. The dialogs are tried in two small windows.
- **That a shared link keeps its room.** The rooms of 23 seeds are recorded for all four crowds, and a few more are written out or read back through their addresses. A change that touched only other seeds would be missed.
- **That a click walks the shortest way, and a hint gives up only when there's no way out with one wave each.** Both are compared with a search of every move, in small rooms.
- **That rooms 13 to 18 need their new people.** Every order of one wave each is tried with the waiter held still, and with nobody nosy.
- **That the waiter moves and a nosy guest turns in a Late room.** The generator refuses a draft that could earn its star without either, and a test follows the hints through sixty rooms. In Chromium, making one took about 0.1 s, and the slowest of a hundred took 0.2 s. No test times it.
- **That a guest has to stay only if the room needs them.** Every order of one wave each is tried without each guest, in the eighteen rooms and in twenty from seeds. The list solves the room without each guest as it opens. In Chromium that took about 0.5 s in room 12, and at most 0.25 s in the 23 other rooms that were tried. No test times it.
- That `without=` and the list send home the guest that they name, when the list warns or only closes, what the card and the ending say in practice, and that the list fits a phone.
- That the generator finishes, which furniture is tall, the order in which a wave's results are shown, a wave during a pause, how a typed seed is read, Back and Forward, that a repeat costs the star, and that your best result is the one that's kept.

The tests run the code that makes the sound, but can't hear it.

## The code

| In site/src | What it has |
|-|-|
| rules/ | The game, the solver and the generator, with most of the claims. Start with party.stet |
| story/ | The rooms, the guests, and the frames, words and notes that a move is spun out into |
| art/ | The plasticine |
| views/ | The board, the buttons and the dialogs |
| session.stet | The game in play. A move takes effect at once, and the picture catches up |

It uses Stet's look, icons, dialog and shortcuts. Undo keeps a plain list, since extra/undo hides its steps from claims and forgets the oldest. It leaves out toasts, since the commentary has to stay under the room until the next move, and tooltips, since a finger can't hover and the buttons say what they do. Send one home is a dialog like its neighbors, and not one of Stet's menus, since it's a grid of faces with some words to explain it.
