// A head is centered on (0, 0). Its profile is drawn looking east, and mirrored to look west.
import ../rules/grid { Direction }
import ../story/cast { Hair, Person }
import ../story/pose { Mood }
import ./clay { Ball, Coil, Groove, Lump, Thumbprint }

const skin: Literal = "var(--skin)"
const hair: Literal = "var(--hair)"
const ink: Literal = "#35202c"
const brass: Literal = "#f2b01e"
const plum: Literal = "#7a34d0"

pub view Head(person: Person, gaze: Direction, mood: Mood, is_nosy: Bool) {
  <g transform={if gaze == :west { "scale(-1 1)" }}>
    if is_nosy { <Plume/> }
    <HairBehind style={person.hair} is_profile={gaze.dx != 0}/>
    if gaze.dx == 0 {
      for x in [-26, 26] { <Ball x={x} y={2} rx={5} ry={7} color={skin}/> }
    }
    <Ball x={0} y={0} rx={26} ry={25} color={skin}/>
    match gaze {
      :south => <Face person={person} mood={mood}/>
      :east | :west => <Profile person={person} mood={mood}/>
      :north => <Nape style={person.hair}/>
    }
    <HairOnTop style={person.hair} gaze={gaze}/>
    if is_nosy { <g class="opera-glasses"><OperaGlasses gaze={gaze}/></g> }
  </g>
}

// This marks out a nosy guest even when they're too small for their glasses to be seen.
view Plume() {
  for tilt in [-72, -16, -44] {
    <g transform="translate(-12 -17) rotate({tilt})">
      <Lump d="M0 0q-17-26-3-41q19 8 3 41z" color={plum}/>
      <Groove d="M0-8q2-14-2-27"/>
    </g>
  }
}

view OperaGlasses(gaze: Direction) {
  match gaze {
    :south => <Lenses/>
    // From behind, they're held out where the head won't hide them.
    :north => <g transform="translate(30 -22) scale(0.8) rotate(20)"><Lenses/></g>
    :east | :west => {
      <Coil d="M30-2l-3 36" width={4.0} color={brass}/>
      <Ball x={27} y={32} rx={6} ry={6} color={skin}/>
      for y in [-15, -5] {
        <Lump d="M17 {y - 4}l25-5v18l-25-5z" color={ink}/>
        <Ball x={42} y={y} rx={6} ry={10} color={brass}/>
        <Ball x={43} y={y} rx={3} ry={6} color="#d8f3ff"/>
      }
    }
  }
}

view Lenses() {
  <Coil d="M22 0l5 32" width={4.0} color={brass}/>
  <Ball x={27} y={31} rx={6} ry={6} color={skin}/>
  for x in [-11, 11] {
    <circle cx={x} cy="-5" r="11" fill="#d8f3ff70" stroke={ink} stroke-width="7"/>
    <Coil d="M{x} -16a11 11 0 1 0 0.1 0" width={4.5} color={brass}/>
  }
}

view Face(person: Person, mood: Mood) {
  <Thumbprint x={-16} y={10} tilt={-25}/>
  <g transform="translate(0 14)"><Mouth mood={mood}/></g>
  for side in [-1, 1] {
    <g transform="translate({side * 9} -5) scale({-side} 1)">
      <Eye
        mood={mood}
        glance={if mood == :shifty { side * 3 } else { 1 }}
        has_lens={person.extra == :glasses}
      />
    </g>
  }
  if person.extra == :moustache {
    <Coil d="M-11 11q5-4 11-3q6-1 11 3" width={5.5} color={hair}/>
  }
  <Ball x={0} y={4} rx={6} ry={6} color={skin}/>
}

view Profile(person: Person, mood: Mood) {
  <Thumbprint x={-5} y={9} tilt={20} size={1.2}/>
  <Ball x={-18} y={2} rx={4} ry={6} color={skin}/>
  <g transform="translate(13 14) scale(0.8 1)"><Mouth mood={mood}/></g>
  for x in [21, 10] {
    <g transform="translate({x} -6)">
      <Eye mood={mood} glance={3} has_lens={person.extra == :glasses}/>
    </g>
  }
  if person.extra == :moustache { <Coil d="M10 12q8-5 17-2" width={5.5} color={hair}/> }
  <g class="nose"><Ball x={28} y={3} rx={11} ry={6} color={skin}/></g>
}

view Nape(style: Hair) {
  if style is :tufts | :cap {
    <Thumbprint x={3} y={if style == :cap { 8 } else { -8 }} tilt={15} size={1.4}/>
  } else {
    <Lump d="M-26 2q-2-28 26-28t26 28q-4 10-13 8q-6 7-13 2q-8 5-13-2q-10 2-13-8z" color={hair}/>
    <Groove d="M-11-10q-4 8-2 16M0-10v18M11-10q4 8 2 16"/>
  }
  if style == :tufts {
    for x in [-18, 18, -9, 9, 0] {
      <Ball x={x} y={13 - x * x / 50} rx={7} ry={9} color={hair}/>
    }
  }
}

// The nose is to the right of the eye.
view Eye(mood: Mood, glance: Int, has_lens: Bool) {
  if mood == :aloof {
    <Coil d="M-5 0q5 5 10 0M-5-8q4-4 8-2" width={2.4} color={ink}/>
    return
  }

  is_wide = mood is :frozen | :puzzled

  <Ball x={0} y={0} rx={6} ry={if is_wide { 8 } else { 7 }} color="#fff"/>
  <circle
    cx={glance}
    cy={if mood == :mortified { 3 } else { 0 }}
    r={if is_wide { 1.7 } else { 2.7 }}
    fill={ink}
  />
  if has_lens {
    <circle r="8" fill="none" stroke={ink} stroke-width="1.8"/>
  }
  <Coil d={brow(mood)} width={2.4} color={ink}/>
}

table brow(mood: Mood) -> Str {
  :calm                 => "M-5-9q4-2 8-1"
  :shifty or :mortified => "M-6-8q5 0 9-5"
  else                  => "M-5-11q4-4 8-2"
}

view Mouth(mood: Mood) {
  match mood {
    :calm => <Coil d="M-7 0q7 5 14 0" width={2.2} color={ink}/>
    :shifty | :aloof => <Coil d="M-6 3q6-3 12-1" width={2.2} color={ink}/>
    :mortified => <Coil d="M-8 3q2-4 4 0t4 0t4 0t4 0" width={2.0} color={ink}/>
    :puzzled => <ellipse cy="2" rx="3.5" ry="4" fill={ink}/>
    :frozen => <path
      d="M-10-2q10 2 20 0q1 8-10 8t-10-8zM-4-1v6M3-1v6"
      fill="#fff"
      stroke={ink}
      stroke-width="1.3"
    />
    :delighted | :talking => <g class.talking={mood == :talking}>
      <path d="M-10-3q10 2 20 0q-1 12-10 12t-10-12z" fill={ink}/>
      <path d="M-7-2q7 1 14 0l-1 3h-12z" fill="#fff"/>
    </g>
  }
}

view HairBehind(style: Hair, is_profile: Bool) {
  match style {
    :bun => <Ball
      x={if is_profile { -20 } else { 0 }}
      y={if is_profile { -23 } else { -30 }}
      rx={12}
      ry={10}
      color={hair}
    />
    :bob => <Lump
      d="M-33 20q-5-50 33-50{if is_profile { "q10 20 4 50" } else { "t33 50" }}q-20 7-37 0z"
      color={hair}
    />
    :curls => for x in if is_profile { [-25, -23] } else { [-26, 26] } {
      <Ball x={x} y={if x == -23 { 6 } else { -8 }} rx={9} ry={9} color={hair}/>
    }
    else => {}
  }
}

view HairOnTop(style: Hair, gaze: Direction) {
  match style {
    :bun | :bob => <Lump d="M-27-1q-3-28 27-28q22 0 25 15q-14-1-20-6q-16 2-32 19z" color={hair}/>
    :parting => <Lump d="M-27-3q-2-26 27-26t26 22q-18-2-26-15q-8 15-27 19z" color={hair}/>
    :quiff => {
      <Coil d="M-22-10q2-16 22-14t20-5" width={11.0} color={hair}/>
      <Coil d="M-11-26q14 0 21-8" width={8.0} color={hair}/>
    }
    :curls => for (x, y) in [(-20, -19), (17, -23), (-9, -26), (5, -27)] key x {
      <Ball x={x} y={y} rx={9} ry={8} color={hair}/>
    }
    :tufts => {
      <Coil d="M-6-24q-3-7 2-10M2-25q0-7 6-8" width={2.5} color={hair}/>
      <Ball x={-24} y={-7} rx={6} ry={7} color={hair}/>
      if gaze.dx == 0 { <Ball x={24} y={-7} rx={6} ry={7} color={hair}/> }
    }
    :cap => {
      <Lump d="M-27-9q-2-25 27-25q24 0 25 17q-30-2-52 8z" color={hair}/>
      if gaze.dx != 0 { <Coil d="M8-20l27 1" width={6.0} color={hair}/> }
      if gaze == :south { <Coil d="M-23-16q23-9 46 0" width={6.0} color={hair}/> }
    }
    :party_hat => <g transform="rotate(-14)">
      <Lump d="M-15-21l15-28l15 28q-15 6-30 0z" color="#f4c542"/>
      <Coil d="M-10-28l16-6" width={4.0} color="#3f8fd0"/>
      <Ball x={0} y={-49} rx={5} ry={5} color="#fff6e6"/>
    </g>
  }
}
