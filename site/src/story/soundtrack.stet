// The noise that each frame makes.
import ./film { Frame }

// A note slides between two pitches, in hertz. Its times are in seconds.
pub data Note { from: F64, to: F64, length: F64, delay: F64 }

fn note(from: Int, to: Int, ms: Int, after: Int = 0) -> Note {
  Note { from: F64(from), to: F64(to), length: F64(ms) / 1000.0, delay: F64(after) / 1000.0 }
}

fn tune(pitches: [Int], ms: Int) -> List<Note> {
  List.filled_by(pitches.size, i => note(pitches[i], pitches[i], ms, after: i * ms))
}

pub fn notes(frame: Frame) -> List<Note> {
  match frame.beat {
    :step if frame.party.status == :gone => tune([392, 494, 587, 784], 150)
    :step => [note(190, 120, 70)]
    :bump => [note(120, 70, 120)]
    :squash => [note(320, 70, 170), note(110, 420, 150, after: 230)]
    :wave => [note(520, 560, 150), note(440, 420, 230, after: 170)]
    :reply(_, :greeting) => [note(260, 820, 380)]
    :reply(_, :glance) => [note(700, 950, 90)]
    :reply(_, :blush) => [note(330, 311, 230), note(294, 220, 420, after: 240)]
    :reply(_, :shuffle) => tune([170, 150, 170, 140], 130)
    :serve => tune([1568, 2093, 1760], 70)
    :stare(_) => [note(330, 660, 160), note(660, 520, 260, after: 170)]
    :approach => tune([220, 262, 208, 247, 277, 220, 196, 262, 233, 208], 125)

    // The pause is silent, which is what makes it awful.
    :reply(_, :pause) | :hesitate(_) | :rest => []
  }
}
