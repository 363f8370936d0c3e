# Reviews

## 2027-01-08, of 8256798

There's one small bug, in typed seeds. I found none in the rules, undo, hints, practice or saved results.

### The bug: the same words make different parties, given some quotes or capitals

Open Gatecrash, leave the crowd as Lively, and type each of these.

| One person types | Another types | What the page did |
|-|-|-|
| `"Hallo"` or `“Hallo”` | `„Hallo“`, as German is written | The first room has Dot at C2. The second has Maureen at B2, and is titled `“„hallo"”`, with just one of its quotes straightened. `«hallo»` makes a third. |
| `'hallo'` | `‚hallo‘` | The first has Maureen at C2, and the second has Dot at D2. |
| `Straße` | `STRASSE`, which is that word in capitals | The first has Keith at B2, and the second has Dot there. |
| `istanbul` | `İstanbul`, with its Turkish capital | The first has Priya at D2, and the second has the Vicar there. |

Each row should give one room. README.md says that typing the same words leads a friend to the same room, "with any capitals, spacing or style of quotes". Nothing tells the two players that their rooms differ. Sharing the address does work.

### For the owner to decide

- **Most guests can't be sent home.** The ticket lets you choose any guest, but 66 of the 105 have to stay, as README.md says. My own search agrees, and so it does on the 23 who could go if a second wave were allowed. Those include seven of the eight who have to stay in room 18, the hardest. Rooms 1, 4, 5 and 15 can't be practiced at all, and nor could 13 of 150 Cosy rooms or 4 of 150 Late ones. `?room=13&without=oona` gives the full room without saying why.
- **Sending a guest home loses the game that you were stuck in.** In room 13, click C1 and C3, send Keith home and go Back. The room is at 0 turns. README.md says that any visit does this, but the list gives no warning, and it's meant for players who are partway through.
- **A click on your own eyes or hat waves at the guest just above you.** At the start of room 7, a click between your eyes fools Keith. At C5 in `?room=13&without=bernie`, it brings Oona over and finishes you. Undo takes it back.
- **The letter keys need a Latin keyboard layout.** With a Russian one, the W key does nothing.

### What I tried

I drove the built site in Chromium, and in no other browser. I didn't listen to the sound.

- **The proved rules,** against a separate model written from SPEC.md and README.md. That took 3,510 random steps, waves, walks, undos, fresh starts and hints, in all 18 rooms, 24 from seeds and 36 with a guest away. The squares' labels, the turns and the endings always agreed. Each of the 681 hints led toward a way out, or gave up only when there was none, and practice saved nothing.
- **Whether rooms can be solved,** by that model: the 18 rooms and 600 from seeds, and each of those without each guest. All 618 can be, and "has to stay" was right for all 3,705 guests.
- **Saving:** two tabs finishing at once, a slower replay, a quicker way out in practice, and storage that's full, blocked or cut short. No good result was overwritten, and a failed save shows a notice.
- **Doing things twice or in haste:** double clicks on Next room, Take it back and the lists, a doubled wave during a pause, sending a guest home during one, and Back and Forward.
- **Odd text:** 29 typed seeds, each reloaded from its address, and 14 odd addresses, including a seed of 7,500 characters.
- **The look:** a laptop, dark mode, and a phone upright and on its side. slow/marks.sh passes.
