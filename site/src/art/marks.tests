// Reads the pink marks off screenshots, as a player would, with no help from their labels. So one
// that's hidden, covered, faint, tiny, misplaced or turned the wrong way is noticed. slow/marks.sh
// runs these tests, and site/test/marks.sh just the first. Their pictures go in tmp/screenshots.
import test_tabs { BrowserTab, browser_only, css, wait }
import ../helpers/player { key_for, open_quietly, play }
import ../rules/room { Room }
import ../story/evening

data Area { x: Int, y: Int, width: Int, height: Int }

port Screenshots {
  // For each area, the red, green and blue of its pixels, in rows.
  crop(name: Str, areas: [Area]) -> List<List<u8>>
}

with test_tabs
with Screenshots = process("../../test/tools/screenshots.mjs")

table Screen | width: Int | height: Int | pixel_ratio: F64 {
  laptop     | 1280       | 720         | 2.0
  phone      | 360        | 740         | 3.0
}

type Mark = up | right | down | left | cross

// Whether the mark has this point, where x and y go from -1 to 1 across it.
fn Mark.covers(self, x: F64, y: F64) -> Bool {
  (ahead, aside) = match self {
    :up => (-y, x)
    :right => (x, y)
    :down => (y, x)
    :left => (-x, y)
    :cross =>
      return x * x + y * y < 1.0 and (x * x + y * y > 0.5 or (x.abs() - y.abs()).abs() > 0.2)
  }

  aside.abs() < if ahead > -0.2 { 0.9 - ahead * 0.8 } else { 0.4 }
}

type Patch = Set<(Int, Int)>

// The mark that a patch of pink looks like, if any. It has to be a sixth as wide as its square, and
// to have nine pixels in ten right. An arrow that points another way gets about 15% wrong.
fn recognize(patch: Patch, square: Area) -> Mark? {
  var left = square.width, top = square.height, right = 0, bottom = 0
  for (x, y) in patch {
    (left, top, right, bottom) = (min(left, x), min(top, y), max(right, x + 1), max(bottom, y + 1))
  }

  (width, height) = (right - left, bottom - top)
  if min(width, height) * 6 < square.width { return none }
  for mark in Mark.all {
    var misses = 0
    for x in 0..width {
      for y in 0..height {
        is_due = mark.covers(centered(x, width), centered(y, height))
        if is_due != patch.has((left + x, top + y)) { misses += 1 }
      }
    }

    if misses * 10 < width * height { return mark }
  }

  none
}

fn centered(pixel: Int, length: Int) -> F64 { F64(2 * pixel + 1) / F64(length) - 1.0 }

// This goes by proportions, since the room is dimmed during a pause.
fn is_pink(red: Int, green: Int, blue: Int) -> Bool {
  red > 80 and red * 3 > green * 4 and red > blue > green
}

fn pink_patches(colors: [u8], width: Int) -> List<Patch> {
  var pink = List<(Int, Int)>()
  for i in 0..colors.size / 3 {
    if is_pink(colors[i * 3], colors[i * 3 + 1], colors[i * 3 + 2]) {
      pink.push((i % width, i / width))
    }
  }

  var unclaimed = Set.of(pink), patches = List<Patch>()
  for start in pink {
    var patch: Patch = Set(), edge: List<(Int, Int)> = [start]
    while edge.pop() is some((x, y)) {
      if not unclaimed.swap_remove((x, y)) { continue }
      patch.add((x, y))
      edge.extend([(x - 1, y), (x + 1, y), (x, y - 1), (x, y + 1)])
    }

    if not patch.is_empty() { patches.push(patch) }
  }

  patches
}

fn Screen.pixels(self, length: F64) -> Int {
  (length * @pixel_ratio).round().to_int() else panic("that isn't a length")
}

// This room has ten guests, and every kind of pink mark.
const long_goodbye = evening.chapters[11]

fn open_room(number: Int, screen: Screen) -> BrowserTab {
  tab = open_quietly("/?room={number}")
  tab.resize(screen.width, screen.height, pixel_ratio: screen.pixel_ratio)
  tab
}

// Each mark that can be seen anywhere on this room's floor, as in "B3 left".
fn marks_in_sight(tab: BrowserTab, room: Room, screen: Screen, occasion: Str) -> List<Text> {
  name = "marks-{occasion}-{screen.name}"
  tab.screenshot(name)
  squares = room.squares()
  areas = tab.bounding_boxes(css("[data-square] rect")).map(box => Area {
    x: screen.pixels(box.x),
    y: screen.pixels(box.y),
    width: screen.pixels(box.width),
    height: screen.pixels(box.height),
  })

  expect areas.size == squares.size

  var found = List<Text>()
  for i, colors in Screenshots.crop(name, areas) {
    for patch in pink_patches(colors, areas[i].width) {
      mark = recognize(patch, areas[i]) else continue
      found.push("{squares[i].label()} {mark.name}")
    }
  }

  found.sorted()
}

fn marks_due(party: Party) -> List<Text> {
  party.guests.map(guest => "{guest.at.label()} {party.shuffle(guest)?.word else "cross"}").sorted()
}

test "every guest's mark can be seen, on a laptop and on a phone" {
  browser_only()
  set_time_limit(120s)
  screen = each(Screen.all)
  expect marks_in_sight(open_room(12, screen), long_goodbye.start.room, screen, "start").join(", ")
    == "B3 down, C2 left, C5 up, D2 cross, D4 left, E2 up, E3 left, F3 up, F4 cross, F5 down"
}

test "the marks can be seen in the gloom of a pause, and once everyone is pink" {
  browser_only()
  set_time_limit(120s)
  tab = open_room(12, :laptop)
  moves = long_goodbye.puzzle().solution
  last_wave = moves.find_last_where(move => move is :wave(_)) else panic("nobody is waved at")
  play(tab, moves[..last_wave])
  tab.press(key_for(moves[last_wave]))
  wait(2s)
  expect tab.count(css(".spotlight")) == 1
  expect marks_in_sight(tab, long_goodbye.start.room, :laptop, "pause")
    == marks_due(long_goodbye.start.after(moves[..last_wave]))
  wait(10s)
  expect marks_in_sight(tab, long_goodbye.start.room, :laptop, "pink")
    == marks_due(long_goodbye.start.after(moves[..last_wave + 1]))
}

test "no mark is under a hint's ring, or under the ring that shows where a guest will land" {
  browser_only()
  set_time_limit(120s)

  // Clive shuffles in behind Desmond, whom the hint then rings. Tariq is wedged in on D2.
  moves: List<party.Move> = [:step(:east), :wave(:north), :step(:west)]
  tab = open_room(12, :laptop)
  play(tab, moves)
  tab.press("h")
  tab.hover("D2: Tariq, faces up, shuffles nowhere")
  expect tab.is_visible(css(".pointer"))
  expect marks_in_sight(tab, long_goodbye.start.room, :laptop, "rings")
    == marks_due(long_goodbye.start.after(moves))
}

test "the waiter and the nosy guests hide no marks, and his heading isn't taken for an arrow" {
  browser_only()
  set_time_limit(240s)
  screen = each(Screen.all)
  finale = evening.chapters[17].puzzle()
  tab = open_room(18, screen)
  expect marks_in_sight(tab, finale.start.room, screen, "finale") == marks_due(finale.start)
  moves = finale.solution[..finale.solution.size / 2]
  play(tab, moves)
  expect marks_in_sight(tab, finale.start.room, screen, "halfway")
    == marks_due(finale.start.after(moves))
}
