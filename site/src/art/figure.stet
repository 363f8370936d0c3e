// A whole person, who stands on (0, 0).
import ../rules/grid { Direction }
import ../story/cast { Extra, Person }
import ../story/pose { Arm, Pose }
import ./clay { Ball, Coil, Groove, Lump, Shadow }
import ./head { Head }

const skin: Literal = "var(--skin)"
const top: Literal = "var(--top)"

pub view Figure(person: Person, pose: Pose) {
  <g
    class="figure"
    class.pink={pose.is_pink}
    data-facing={pose.facing.name}
    data-gaze={pose.gaze().name}
    style.--skin={skin_color(person, pose)}
    style.--top={if pose.is_pink { "#f0609b" } else { person.top }}
    style.--hair={person.hair_color}
  >
    <Shadow rx={34}/>
    <g transform={if pose.facing == :west { "scale(-1 1)" }}>
      <Feet facing={pose.facing}/>
      if pose.arm != :down { <RaisedArm arm={pose.arm}/> }
      <Lump d="M-12-50q12-5 24 0q11 16 10 34q-1 13-22 13t-22-13q-1-18 10-34z" color={top}/>
      <Groove d="M-18-13q18 9 36 0"/>
      if person.extra == :tray { <Apron facing={pose.facing}/><Tray/> }
      <HangingArms facing={pose.facing} has_both={pose.arm == :down and person.extra != :tray}/>
      if pose.facing != :north {
        <g transform="translate({pose.facing.dx.abs() * 9} -38)">
          <Neckwear extra={person.extra}/>
        </g>
      }
    </g>
    <g transform="translate({pose.gaze().dx * 3} -67)">
      <g class="head" style.animation-delay="{Int(person) * -730}ms">
        <Head person={person} gaze={pose.gaze()} mood={pose.mood} is_nosy={pose.is_nosy}/>
        if pose.mood == :frozen {
          <g class="sweat"><Lump d="M-24-22q-9 13 0 14q9-1 0-14z" color="#d8f3ff"/></g>
        }
      </g>
    </g>
  </g>
}

view Feet(facing: Direction) {
  if facing.dx == 0 {
    for x in [-10, 10] {
      <Ball x={x} y={facing.dy * 3 - 3} rx={9} ry={6} color="#4a3340"/>
    }
  } else {
    for y in [-5, 0] {
      <Ball x={8 - y} y={y} rx={15} ry={5} color="#4a3340"/>
    }
  }
}

view HangingArms(facing: Direction, has_both: Bool) {
  if facing.dx != 0 {
    <Coil d="M-3-39q-7 14 1 24" width={9.0} color={top}/>
    <Ball x={0} y={-12} rx={6} ry={6} color={skin}/>
    return
  }

  for side in [-1, 1] if side == 1 or has_both {
    <Coil d="M{side * 14}-42q{side * 14} 10 {side * 12} 29" width={9.0} color={top}/>
    <Ball x={side * 26} y={-10} rx={6} ry={6} color={skin}/>
  }
}

view RaisedArm(arm: Arm) {
  is_wilting = arm == :wilting

  <g transform="translate(-13 -39)">
    <g class="arm {arm.name}">
      <Coil
        d={
          if is_wilting { "M0 0c-30-10-14-74-32-76q-14 0-16 16" } else { "M0 0c-42-18-8-52-22-84" }
        }
        width={9.0}
        color={top}
      />
      <g
        transform={
          if is_wilting {
            "translate(-48 -55) rotate(185)"
          } else {
            "translate(-24 -90) rotate(-12)"
          }
        }
      >
        <Coil d="M-4-2l-6-11M0-3v-14M4-2l6-11M5 3l9-3" width={5.5} color={skin}/>
        <Ball x={0} y={0} rx={9} ry={8} color={skin}/>
      </g>
    </g>
  </g>
}

view Apron(facing: Direction) {
  match facing {
    :north => <Coil d="M-20-25q20 7 40 0M-7-10l7-12l7 12" width={4.5} color="#fffaf0"/>
    :south => <Lump d="M-18-27q18 5 36 0l1 22q-19 7-38 0z" color="#fffaf0"/>
    :east | :west => <Lump d="M3-26q9 1 17-2q4 11 3 22q-9 5-19 4z" color="#fffaf0"/>
  }
}

// It's held out to one side, so that the head doesn't hide it from any direction.
view Tray() {
  <g class="tray">
    <Coil d="M-12-40q-20 20-24 4" width={9.0} color={top}/>
    <Ball x={-36} y={-37} rx={7} ry={5} color="#fffaf0"/>
    <Ball x={-38} y={-44} rx={22} ry={8} color="#7d8b99"/>
    <Ball x={-38} y={-46} rx={19} ry={5} color="#e4ecf2"/>
    for x in [-50, -36] {
      <Coil d="M{x}-47v-8" width={3.0} color="#fff"/>
      <Lump d="M{x - 7}-70h14q1 16-7 16t-7-16z" color="#f5a623"/>
      <Ball x={x} y={-70} rx={7} ry={3} color="#fff6d6"/>
    }
  </g>
}

view Neckwear(extra: Extra) {
  match extra {
    :pearls => for i in -2..=2 {
      <Ball x={i * 5} y={3 - i * i} rx={3} ry={3} color="#fffaf0"/>
    }
    :bow_tie | :tray => <Lump d="M0 0l10-5q3 6 0 12l-10-4l-10 4q-3-6 0-12z" color="#fff6e6"/>
    else => {}
  }
}

// Just a head, as a picture by itself.
pub view Portrait(person: Person, pose: Pose) {
  <svg
    viewBox="-38 -44 76 76"
    overflow="visible"
    aria-hidden="true"
    style.--skin={skin_color(person, pose)}
    style.--hair={person.hair_color}
  >
    <Head person={person} gaze={pose.gaze()} mood={pose.mood} is_nosy={pose.is_nosy}/>
  </svg>
}

fn skin_color(person: Person, pose: Pose) -> Literal {
  if pose.is_pink { "#ff9dc0" } else { person.skin }
}
