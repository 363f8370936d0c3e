// The floor, the back wall and the door.
import ../rules/grid { Square }
import ../rules/room { Room }
import ./clay { Ball, Coil, Groove, Lump, Slab, Thumbprint }
import ./layout { wall_height }
import ./outline { jitter }

const flag_colors: List<Literal> = ["#f4c542", "#e8643c", "#f8f1e2", "#6fb5e0", "#8cc665"]

pub view Walls(room: Room, paint: Literal) {
  width = layout.floor_width(room)
  depth = layout.floor_depth(room)

  <Slab x={-16} y={0} width={width + 32} height={depth + 32} color="#7d4f33"/>
  <Slab x={-16} y={-20} width={width + 32} height={depth + 34} color="#b58a5c"/>
  <Slab x={-16} y={-wall_height} width={width + 32} height={wall_height - 4} color={paint}/>
  for i in 0..=room.width * 4 {
    <path
      d="M{i * 25} -130q{jitter(i) * 4.0} 60 0 116"
      fill="none"
      stroke="#ffffff14"
      stroke-width="9"
      stroke-linecap="round"
    />
  }
  <Coil d="M-10-8q{width / 2} 3 {width + 20} 0" width={12.0} color="#f3e7cf"/>
  for x in 0..room.width if x != room.door {
    <g transform="translate({layout.left(Square(x, 0))} 0)">
      match (x - room.door).floor_mod(room.width) {
        1 => <Portrait/>
        3 => <NightWindow/>
        5 => <WallClock/>
        else => {}
      }
      <Bunting first_color={x * 3}/>
    </g>
  }
}

pub view Floor(room: Room) {
  for square in room.squares() key (square.x, square.y) {
    (x, y) = (layout.left(square), layout.top(square))
    <Slab
      x={x + 2}
      y={y + 2}
      width={96}
      height={89}
      color={if (square.x + square.y) % 2 == 0 { "#eddcb9" } else { "#dcc59b" }}
    />
    if jitter(x + y * 3) > 0.2 {
      <g opacity="0.4">
        <Thumbprint x={x + 25 + (x + y) % 47} y={y + 28 + x % 37} tilt={x + y} size={2.0}/>
      </g>
    }
  }
  <g transform={layout.stand_on(room.doormat())}>
    <Slab x={-36} y={-62} width={72} height={36} color="#a9713f"/>
    <Groove d="M-26-53h52M-26-44h52M-26-35h52"/>
  </g>
}

// The door stands on (0, 0).
pub view Door(is_open: Bool) {
  <Slab x={-44} y={-128} width={88} height={128} color="#f3e7cf"/>
  <Slab x={-35} y={-119} width={70} height={118} color="#1d2450"/>
  <Ball x={14} y={-94} rx={10} ry={10} color="#fff3b8"/>
  <Coil d="M8-24v-32m-13 12l13-14l13 14" width={8.0} color="#8fe08a"/>
  <g class="leaf" class.open={is_open}>
    <Slab x={-36} y={-120} width={72} height={119} color="#c9552f"/>
    <Slab x={-24} y={-54} width={48} height={40} color="#b84826"/>
    <Slab x={-27} y={-104} width={54} height={26} color="#f8f1e2"/>
    <Coil
      d="M-12-97h-7v12h7m-7-6h5M-7-97l8 12m0-12l-8 12M6-97v12M11-97h10m-5 0v12"
      width={2.6}
      color="#2f7d4f"
    />
    <Ball x={25} y={-64} rx={5} ry={5} color="#f4c542"/>
  </g>
}

view Bunting(first_color: Int) {
  for i in 0..3 {
    <g transform="translate({22 + i * 28} {if i == 1 { -121 } else { -124 }}) rotate({12 - i * 12})">
      <Lump
        d="M-11 0h22q-5 14-11 21q-6-7-11-21z"
        color={flag_colors[(first_color + i) % flag_colors.size]}
      />
    </g>
  }
  <Coil d="M0-132q50 22 100 0" width={3.0} color="#f8f1e2"/>
}

view Portrait() {
  <g transform="translate(50 -58) rotate(-5)">
    <Slab x={-26} y={-30} width={52} height={58} color="#d9a336"/>
    <Slab x={-19} y={-23} width={38} height={43} color="#bfe0e3"/>
    <Ball x={-2} y={7} rx={12} ry={8} color="#fffaf0"/>
    <Coil d="M6 4q-2-10 0-16" width={7.0} color="#fffaf0"/>
    <Coil d="M10-12l5 1" width={3.5} color="#f08a24"/>
    <circle cx="6" cy="-13" r="1.1" fill="#332c3a"/>
  </g>
}

view NightWindow() {
  <Slab x={16} y={-92} width={68} height={62} color="#1d2450"/>
  for (x, y) in [(30, -78), (41, -45), (66, -72), (73, -48)] key x {
    <circle cx={x} cy={y} r="2" fill="#fff3b8"/>
  }
  <Coil d="M16-92h68v62h-68zM50-92v62M16-60h68" width={6.0} color="#f3e7cf"/>
}

view WallClock() {
  <Ball x={50} y={-60} rx={25} ry={25} color="#96603b"/>
  <Ball x={50} y={-60} rx={19} ry={19} color="#fffaf0"/>
  <Coil d="M50-74v14l-9 4" width={3.0} color="#332c3a"/>
}
