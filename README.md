# Everybody Waves Once

You waved back at someone who meant the person behind you. The only way to live it down is to trick every witness into doing the same. This is a puzzle about that, in plasticine, which you play on a web page. It has eighteen rooms, and makes more from any words that you give it.

A room is a grid of squares, with guests standing on some of them. On each turn you either step one square, or wave along your row or column.

- **A guest is fooled** exactly when they face you, you can see them, and someone stands in line behind them. They wave back, there's an awful pause, and then they turn pink and shuffle one square sideways. A pink arrow shows beforehand which way they'll go.
- **If nobody is behind them,** they come over to chat, and you're finished.
- **If they aren't facing you,** they miss the wave.
- **Once every guest is pink,** you can leave by the door. You earn a star if nobody had to wave twice.

Every room can be solved with one wave for each guest, and you can undo any move, even one that finishes you.

## Running it

You need Stet, and Node 22.15 or later. Run this from the project's top folder, and then open <http://127.0.0.1:8080/?room=1>.

    stet run --watch

| To do this | Click | Or press |
|-|-|-|
| Walk | The floor | An arrow key, for one step |
| Wave | A guest | W, A, S or D, or Shift and an arrow key |
| Leave | The door | The up arrow, while you're on the doormat |
| Take back a move | Undo | Z or Ctrl+Z |
| Begin the room again | Start over | R |
| Find out what to do next | Hint | H |

### A first game

The hints and this README name a square by a letter and a number, which the board doesn't show. The letter is its column, with A on the left. The number is its row, with 1 along the back wall. This is room 1, where you start at A4.

|   | A | B | C | D | E |
|-|-|-|-|-|-|
| **1** | plant | | doormat | | lamp |
| **2** | | Maureen, facing left | | | |
| **3** | | Clive, facing down | | Priya, facing right | |
| **4** | you | | | | |

1. Click B4 to walk there, and then Clive at B3. Maureen is behind him, so he's fooled, and he shuffles to C3.
2. Click E3, and then Priya at D3. Clive is behind her, and she shuffles to D2.
3. Click A2, and then Maureen at B2, who now has Priya behind her.
4. Click the door. You're out in 19 turns, with a star.

### Known limits

Stet's pages are experimental, and this one has only been tried in Chromium. The letter keys need a Latin keyboard layout. Holding H down can tie up room 12 for seconds.

## The finer rules

### Seeing, shuffling and leaving

- Guests, the waiter and tall furniture block your view, but you can wave over low furniture. Anyone farther along the line counts as behind, even if they're hidden.
- A fooled guest only glances round, and goes on facing the same way.
- Each guest favors one side, and shuffles to the other if that's blocked. If both are blocked, they blush on the spot, and a cross says so beforehand.
- A pink guest can be fooled again, and can still come over to chat.
- A wave takes a turn even if nobody sees it. A step into something that stops you takes none.
- Once every guest is pink, anyone that you step into changes places with you, so nobody can keep you from the door.

### The waiter and the nosy guests

Rooms 13 and 14 have a waiter, 15 and 16 have nosy guests, and 17 and 18 have both. None of their stars could be earned if the waiter stood still, or if the nosy guests never turned.

- **The waiter** carries a tray. He isn't a guest or a witness, and he ignores a wave. But he blocks steps and shuffles, and he counts as someone behind. Each time a guest is fooled, even a pink one, he waits for their shuffle and then goes one square the way that his black and white chevrons point. If a wall, furniture, a guest or you is there, he turns right round instead. He keeps his heading when he changes places with you.
- **A nosy guest** has opera glasses and a plume, and follows all the rules for guests. When another guest is fooled, and the shuffle and the waiter's move are over, each nosy guest who can see that guest turns to face them, and stays so. They have to be in the same row or column, with no person (you included) and nothing tall between. They turn even when they're pink. They still favor the same hand, so their arrow turns with them.

### Waving during a pause

A move takes effect at once, and the picture then catches up, so you never have to sit through a pause. A step, an undo or a hint cuts it short. A second wave in the same direction is ignored until the shuffle is over, so a double click is one wave. Holding a key down is one wave too.

You can wave in another direction, but the picture that you're aiming at may be out of date. So the wave is *held back* if any of these has yet to be shown:

- The guest that you're waving at has turned, or their arrow has changed.
- The waiter has walked off, so that a wave at him would now reach a guest who's facing you, or a wave that relied on him would now finish you.
- The waiter has turned round, and your wave would fool someone and so set him walking.

A wave that's held back takes no turn, even if you press twice in haste. The picture catches up, and a remark says what has changed. You can then wave again if you still mean it.

### Clicking

- A click on any part of someone, including what they wear or carry, is a click on them. Where two people overlap, it goes to the one in front. A click on yourself does nothing.
- Anywhere else, a click goes to that square, even through an arrow or furniture. Bare floor walks you there by the shortest way, and the floor that someone is standing on counts as them.
- A click on someone never fools anyone else. If a nearer guest would answer the wave, the click is refused, and a remark says who's in the way. If the one in between is the waiter, or a guest who isn't facing you, the wave takes a turn and changes nothing. A key always waves at whoever is nearest.

### Rooms, addresses and saved results

- **An address that names a room must always lead to that same room, and saved results and options must always still open.** People have shared those addresses, so no change to the program may break this.
- The browser remembers your options, and your best result in each of the eighteen rooms. It doesn't remember a game in progress, so a reload or a visit to another room starts it again.
- An address that names no room leads to the first one that you haven't finished.
- **Next room** goes through the rooms in order. Only after the last does it go back to any that you skipped.
- Choosing the room that you're in, from **Rooms** or **Gatecrash**, starts it over. Starting over can be undone.

### Rooms from seeds

**Gatecrash** makes a room from some words, called its seed, and a crowd. The Cosy crowd has four guests, Lively has six and Heaving has eight. The Late crowd has six guests, one or two of them nosy, and a waiter. On the way out of a Late room that the hints give, he moves and a nosy guest turns.

With the same crowd, typing the same words makes the same room. Only these differences are ignored:

- A capital counts as its small letter, as Unicode lowers it for no language in particular. Also, ß and ẞ count as ss, and İ and its lower case i̇ count as i.
- Any run of spaces, of any kind, counts as one space, and those at either end are dropped.
- The double quotes “ ” „ ‟ « » count as `"`.
- The single quotes ‘ ’ ‚ ‛ ‹ › count as `'`.
- A letter with an accent is the same whether it's one character or two, as in Unicode's NFC.

No rule suits every language, so `« hallo »` isn't `«hallo»`, ı isn't i, and é isn't e. The sure way to share a room is to send its address, such as `?seed=abc&crowd=lively`. A seed in an address is only trimmed and put in lower case, and a missing or unknown crowd counts as Lively.

### Sending one home

**Send one home** lets you practice any room with one guest fewer. It lists the room's guests, but not the waiter.

- Choosing a guest is a visit to another room, whose card says who has gone home. Only one is ever away, and **Everyone stays** gives the full room. Choosing what you already have only closes the list. Rooms and Gatecrash always lead to full rooms.
- If the list offers a change and there's anything to undo, it warns that you'll lose this game. So it still warns after Start over.
- The address gains the guest's name in lower case, as in `?room=12&without=vicar`. Anything else after `without=` is ignored.
- Everyone who stays has the same name, face, square, facing, favored hand and nosiness as in the full room. The furniture, the door, the waiter and you start as they did.
- Getting out earns no star, and never changes a saved result. The ending leads to the full room.
- A guest has to stay if the room couldn't be solved without them, with one wave each, since hints have to lead out of every room. They're listed but can't be chosen, and an address that names them gives the full room.

### Small windows

In any window at least 320 CSS pixels wide, however short or zoomed in, a square is at least 32 wide. The page scrolls down if it has to, but never sideways. It has a phone's single column in any window under 528 pixels wide, and in an upright one under 832.

## What is proved, and what is only tested

    stet prove             # proves the claims
    stet test --scripts    # runs the tests, in about five minutes, and needs Chromium
    slow/marks.sh          # reads the arrows off more screenshots, in just over a minute

### Proved

- A wave fools a guest exactly when they face you, you can see them, and a guest or the waiter stands in line behind them. With nobody behind them, they come to chat. That finishes you, and nothing else does.
- A fooled guest turns pink and moves one square sideways, to the side that they favor if it's free, or else to the other. They stay put only if both sides are blocked. Where you stand makes no difference to that direction.
- The waiter then goes one square the way he's heading, or turns right round if a wall, furniture, a guest or you is there. Nothing else turns him, and nothing else moves him but your squeezing past.
- However far the picture is behind the game, the rule for holding a wave back lets none through that would send the waiter any way but the one that's showing. That the page follows that rule, and draws his chevrons the right way, is only tested.
- Each other nosy guest who can then see the fooled guest turns to face them, and keeps their square, their color and the hand that they favor. No other guest changes.
- A step takes you one square that way whenever it's free. If a guest or the waiter is there and every guest is pink, the two of you change places. Otherwise you stay where you are. A wave never moves you. Once you're finished or have left, no move does anything.
- Nobody ever shares a square, or stands on furniture or outside the room.
- You leave exactly when you step up from the doormat with everyone pink.
- A game makes each move by those rules, in order. A wave or a step takes one turn, and a bump takes none. A repeat is counted exactly when a pink guest is fooled again.
- Starting over gives the room as it began, with no turns or repeats.
- After any run of moves and fresh starts, however long, undoing each puts back the whole game, including the score. Undoing everything gets you to the start.
- Sending a guest home takes away just that guest. The others keep their names, faces, squares, facings, favored hands and nosiness, and the furniture, the door, the waiter and you start as they did. No move changes a face, or brings the guest back.
- A game in which a guest is away is never saved as a result.

**That a room can be solved is checked each time one is made.** A search proposes a way out, with one wave for each witness, and the check plays it through. It's proved that no room can be played without passing that check, even with a guest away, and that the check never refuses a good way out. The search itself is only tested, so it isn't proved to find a way out whenever there is one. A test solves all eighteen rooms. If a seed's drafts all failed it would get a spare room, though no seed that we've tried does.

### Only tested

The proofs don't cover how a key, a click or an address becomes a move or a room, or what's drawn. Nor do they rule out a crash or a hang.

- **You can get to the door once everyone is pink.** Every order of one wave each is tried, in the eighteen rooms and in forty from seeds.
- **The picture shows the position, and its arrows are right.** One test plays all eighteen rooms through the page, and checks each shuffle against the way that its arrow was turned. Another plays four rooms at random, with undo, starting over and pink guests fooled again, and reads the picture back as it goes, including the waiter's heading and the nosy guests.
- **Each arrow can be seen.** `stet test --scripts` runs site/test/marks.sh, which recognizes the pink arrows and crosses by their pixels, in one laptop picture and one phone picture of room 12. slow/marks.sh has to be run by hand. It also reads that room during a pause, beside a hint and with everyone pink, and room 18 at the start and halfway through. `stet test` lists all of these as not run, since it's the scripts that run them. A dotted arrow and the waiter's chevrons are checked only for the way that they're turned.
- **A click lands on whoever is drawn there, and fools nobody else.** In Chromium, a test clicks the lumps of plasticine that stick out of people's squares, in rooms 16 to 18. Another clicks everyone in line with you, from each square where a wave could fool someone at the start of three rooms.
- **The room stays big enough, and every button can be reached.** Four rooms are measured in Chromium, in 21 windows from 320 by 60 up, and so are the cards that end a game. The dialogs are tried in two small windows.
- **A shared link keeps its room.** The rooms of 23 seeds are recorded for all four crowds, and a few more are written out or read back through their addresses. A change that touched only other seeds would be missed.
- **A click walks the shortest way, and a hint gives up only when there's no way out with one wave each.** Both are compared with a search of every move, in small rooms.
- **Rooms 13 to 18 need their waiter and their nosy guests.** Every order of one wave each is tried with the waiter held still, and with nobody nosy.
- **The waiter moves and a nosy guest turns in a Late room.** The generator refuses a draft that could earn its star without either, and a test follows the hints through sixty rooms. In Chromium, making one took about 0.1 s, and the slowest of a hundred took 0.2 s. No test times it.
- **A guest has to stay only if the room needs them.** Every order of one wave each is tried without each guest, in the eighteen rooms and in twenty from seeds. The list solves the room without each guest as it opens. In Chromium that took about 0.5 s in room 12, and at most 0.25 s in the 23 other rooms that were tried. No test times it.
- **The rest of practice works as described.** Page tests check that `without=` and the list send home the guest that they name, when the list warns or only closes, what the card and the ending say, and that the list fits a phone.
- **The other rules have tests too.** Those check that the generator finishes, that a repeat costs the star and that your best result is the one that's kept. They also cover which furniture is tall, the order in which a wave's results are shown, waving during a pause, how a typed seed is read, and Back and Forward.

The tests run the code that makes the sound, but can't hear it.

## Where the code is

The page is HTML and SVG, written in Stet. SPEC.md is the owner's brief, and `stet release` writes the finished site to site/dist.

| In site/src | What it has |
|-|-|
| rules/ | The game, the solver and the generator are here, with most of the claims. Start with party.stet. |
| story/ | The rooms and the guests are here. response.stet decides what comes of a wave or a click, film.stet spins a move out into frames, and narrator.stet words every remark. |
| art/ | This draws the plasticine. |
| views/ | These are the board, the buttons and the dialogs. board.stet says what takes a click. |
| session.stet | This holds the game in play, and the frame of it that's showing. |
| visit.stet | This says which room you're in and who's away, and reads and writes the address. |
| progress.stet and settings.stet | These keep the saved results and options. |
| helpers/ | The page tests share these. player.tests plays the game, and picture.tests reads it back. |

A view's styles are in the .css file beside it. site/style.css has the whole page's, and site/phone.css has all that changes for a phone's single column.

A file's tests are in the .tests file beside it. A subject that spans several files has a test file of its own: pause.tests, clicks.tests, layout.tests, practice.tests, after_party.tests and story/ways_out.tests.

Some code is there as a second opinion, and has to be kept apart from the code that it checks. That's rules/brief.stet, the model in rules/model.tests, the searches in story/ways_out.tests and the tests' own lists of spellings.

The page uses Stet's look, icons, dialog and shortcuts. Undo keeps a plain list, since extra/undo hides its steps from claims and forgets the oldest. The page leaves out toasts, since the commentary has to stay under the room until the next move, and tooltips, since a finger can't hover and the buttons say what they do. Send one home is a dialog like its neighbors, and not one of Stet's menus, since it's a grid of faces with some words to explain it.
