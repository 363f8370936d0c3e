// The title, rolled out of coils.
import ./clay { Coil }
import ./outline { jitter }

table strokes(letter: u8) -> Str {
  'A'  => "M0 30Q5 10 10 0Q15 10 20 30M4 21h12"
  'B'  => "M2 30V0q17 0 14 8q-2 6-12 6q17 0 15 9q-2 7-17 7"
  'C'  => "M19 3C-5-8-5 38 19 27"
  'D'  => "M2 0v30C26 30 26 0 2 0"
  'E'  => "M18 0H2v30h16M2 15h12"
  'N'  => "M1 30V0l18 30V0"
  'O'  => "M10 0C-4 0-4 30 10 30S24 0 10 0"
  'R'  => "M2 30V0q18 0 16 9q-2 7-13 7l14 14"
  'S'  => "M17 2C0-5-3 12 10 15S19 36 1 27"
  'V'  => "M0 0q4 18 10 30q6-12 10-30"
  'W'  => "M-5 0l6 30l8-19l8 19l6-30"
  'Y'  => "M0 0l10 16l10-16M10 16v14"
  else => ""
}

pub view Title() {
  <svg viewBox="-12 -10 318 102" role="img" aria-label="Everybody Waves Once">
    <Word letters="EVERYBODY" x={0} y={0} spacing={34} color="#f8ecd4"/>
    <Word letters="WAVES" x={3} y={49} spacing={31} color="#f4c542"/>
    <Word letters="ONCE" x={176} y={49} spacing={32} color="#ff7fb0"/>
  </svg>
}

view Word(letters: Str, x: Int, y: Int, spacing: Int, color: Literal) {
  for i, letter in letters.bytes key i {
    <g transform="translate({x + i * spacing} {y}) rotate({jitter(x + i) * 7.0} 10 15)">
      <Coil d={strokes(letter)} width={8.5} color={color}/>
    </g>
  }
}
