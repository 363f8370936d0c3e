# Reviews

## 2027-01-08, of 8256798

There's one small bug, in typed seeds. I found none in the rules, undo, hints, practice or saved results.

### The bug: the same words make different parties, given some quotes or capitals

Open Gatecrash, leave the crowd as Lively, and type each of these.

| One person types | Another types | What the page did |
|-|-|-|
| `"Hallo"` or `“Hallo”` | `„Hallo“`, as German is written | The first room has Dot at C2. The second has Maureen at B2, and is titled `“„hallo"”`, with just one of its quotes straightened. `«hallo»` makes a third. |
| `'hallo'` | `‚hallo‘` | The first has Maureen at C2, and the second has Dot at D2. |
| `Straße` | `STRASSE`, which is that word in capitals | The first has Keith at B2, and the second has Dot there. |
| `istanbul` | `İstanbul`, with its Turkish capital | The first has Priya at D2, and the second has the Vicar there. |

Each row should give one room. README.md says that typing the same words leads a friend to the same room, "with any capitals, spacing or style of quotes". Nothing tells the two players that their rooms differ. Sharing the address does work.

### For the owner to decide

- **Most guests can't be sent home.** The ticket lets you choose any guest, but 66 of the 105 have to stay, as README.md says. My own search agrees, and so it does on the 23 who could go if a second wave were allowed. Those include seven of the eight who have to stay in room 18, the hardest. Rooms 1, 4, 5 and 15 can't be practiced at all, and nor could 13 of 150 Cosy rooms or 4 of 150 Late ones. `?room=13&without=oona` gives the full room without saying why.
- **Sending a guest home loses the game that you were stuck in.** In room 13, click C1 and C3, send Keith home and go Back. The room is at 0 turns. README.md says that any visit does this, but the list gives no warning, and it's meant for players who are partway through.
- **A click on your own eyes or hat waves at the guest just above you.** At the start of room 7, a click between your eyes fools Keith. At C5 in `?room=13&without=bernie`, it brings Oona over and finishes you. Undo takes it back.
- **The letter keys need a Latin keyboard layout.** With a Russian one, the W key does nothing.

### What I tried

I drove the built site in Chromium, and in no other browser. I didn't listen to the sound.

- **The proved rules,** against a separate model written from SPEC.md and README.md. That took 3,510 random steps, waves, walks, undos, fresh starts and hints, in all 18 rooms, 24 from seeds and 36 with a guest away. The squares' labels, the turns and the endings always agreed. Each of the 681 hints led toward a way out, or gave up only when there was none, and practice saved nothing.
- **Whether rooms can be solved,** by that model: the 18 rooms and 600 from seeds, and each of those without each guest. All 618 can be, and "has to stay" was right for all 3,705 guests.
- **Saving:** two tabs finishing at once, a slower replay, a quicker way out in practice, and storage that's full, blocked or cut short. No good result was overwritten, and a failed save shows a notice.
- **Doing things twice or in haste:** double clicks on Next room, Take it back and the lists, a doubled wave during a pause, sending a guest home during one, and Back and Forward.
- **Odd text:** 29 typed seeds, each reloaded from its address, and 14 odd addresses, including a seed of 7,500 characters.
- **The look:** a laptop, dark mode, and a phone upright and on its side. slow/marks.sh passes.

## 2027-01-08, of 4575bad

This one looked where the review above didn't. There's one small bug, in the layout. The code hasn't changed, so the bug in typed seeds is still open too.

### The bug: zooming in shrinks the room, until it vanishes

Open `?room=1` in a window of 1366 by 768, which leaves 681 pixels of height for the page, and zoom the browser in.

| Zoom | A square's width on the screen |
|-|-|
| 100% | 93 pixels |
| 200% | 71 |
| 250% | 48 |
| 300% | 8, so the whole room is smaller than the Hint button |

With 650 pixels of height, as under a bookmarks bar, there's no room at all at 300%. The page has its title, the commentary and the buttons, and scrolling doesn't make the room any bigger. A small window does the same with no zoom: at 360 by 300, about half of a phone's split screen, a square is 6 pixels wide.

The room should stay big enough to play, even if the page then has to scroll. SPEC.md says that the way a guest will shuffle "is always visible beforehand", and someone who zooms in is trying to see it better.

### For the owner to decide

- **A hasty wave can send the waiter against the chevrons that were showing.** In room 18, click G3 F3 B1 B2 B2 C2 B6 B4 B4 C4 C6 C5 G5 F5 F5 F4 B6. Then click Dot at E6, and during her pause the Vicar at B5. The waiter at G3 points down as you click, and walks up. His chevrons flip just after the click, with no remark. README.md's rule for holding a wave back allows this, but the after-party's ticket said that he "never walks any way but the one shown beforehand". It's rare: my search of the four rooms with a waiter found it only in room 18, with a pink guest fooled again.
- **A click on a nosy guest's plume goes to the square behind them.** In room 15, click C1 and then Maureen's purple plume. You walk to C2 and spend a turn, and don't wave. In rooms 16 and 18, about a quarter of each nosy guest's figure belongs to another square.
- **Holding H down ties up room 12.** After two seconds of key repeats, the page took five more to answer the next key.

### What I tried

I drove the released site in Chromium, with mouse, key and touch events. Phones, time zones and languages were emulated, and I didn't listen to the sound.

- **Many more seeds,** in a scratch test: 20,000 Cosy, 5,000 Lively, 3,000 Heaving and 3,000 Late. None panicked, got the spare room or lacked a guest. In every Late room the hints turned everyone pink, the waiter moved and a nosy guest turned.
- **Keys and focus:** the game's keys with each of the five dialogs open, after it closes, and after Undo disables itself, and Caps Lock. No key reached the game from a dialog, or was lost afterwards.
- **Addresses:** the site served from a subfolder and as index.html, with a fragment, a tracking parameter or a stray full stop, and Back from each.
- **Saving:** coming back to a page that the browser had cached while another tab saved a result and an option, and leaving straight after the door. Nothing was lost. With Sound off, no note is played.
- **A long game:** 3,000 steps in room 18 and 3,000 undos. It didn't slow down, grew by 1.5 MB, and ended at the start.
- **A processor four times slower:** in rooms 12 and 18 and two from seeds, a hint took at most 0.5 s, and Send one home at most 1.8 s to open.
- **The rest:** the ways out in the ticket's cases 2, 3, 6 and 7, double clicks and taps on the menu, Today's date in three time zones and languages, and high contrast with reduced motion.
