// Each piece stands on (0, 0). The low ones reach a guest's waist, and the tall ones their hair.
import ../rules/room { Furniture }
import ./clay { Ball, Coil, Groove, Lump, Shadow, Slab, Thumbprint }

pub view Model(kind: Furniture) {
  <Shadow rx={44}/>
  match kind {
    :cake => <Cake/>
    :punch => <Punch/>
    :cat => <Cat/>
    :music => <RecordPlayer/>
    :plant => <Plant/>
    :lamp => <Lamp/>
    :books => <Bookcase/>
  }
}

view Table(cloth: Literal) {
  <Coil d="M-24-14l-4 18M24-14l4 18M0-10v18" width={7.0} color="#8a5433"/>
  <Ball x={0} y={-17} rx={38} ry={16} color={cloth}/>
}

view Cake() {
  <Table cloth="#f8f1e2"/>
  <Lump d="M-20-38h40v16q-20 13-40 0z" color="#7a4328"/>
  <Lump
    d="M-22-37q2-10 22-10t22 10q0 11-7 6q-5 9-10 1q-5 9-10 0q-6 7-10-1q-7 4-7-6z"
    color="#fff0c4"
  />
  for x in [-11, 0, 11] {
    <Ball x={x} y={-41 - x.abs() / 4} rx={4} ry={4} color="#d6352b"/>
  }
}

view Punch() {
  <Table cloth="#b9804d"/>
  <Lump d="M-25-38q2 24 25 24t25-24z" color="#cfe9ec"/>
  <Ball x={0} y={-38} rx={25} ry={9} color="#e6f6f6"/>
  <Ball x={0} y={-38} rx={20} ry={6} color="#f08a24"/>
  <Ball x={-7} y={-39} rx={6} ry={3} color="#ffe36b"/>
  <Coil d="M8-38l11-13q5-4 8 2" width={4.0} color="#a9b2bd"/>
}

view Cat() {
  <Ball x={0} y={-7} rx={38} ry={16} color="#5b6fae"/>
  <Ball x={6} y={-21} rx={25} ry={16} color="#e8963c"/>
  <Coil d="M4-35q4 5 2 10M14-33q4 5 2 9" width={3.0} color="#b5651d"/>
  <Coil d="M28-17q2 14-24 11" width={8.0} color="#d9822b"/>
  <Lump d="M-30-24l0-17l12 9l11-9l2 17z" color="#d9822b"/>
  <Ball x={-17} y={-20} rx={15} ry={12} color="#f0a650"/>
  <Coil d="M-26-21q3 3 6 0M-14-21q3 3 6 0" width={1.5} color="#4a2a1a"/>
  <Ball x={-17} y={-15} rx={2} ry={2} color="#7a3b2a"/>
}

view RecordPlayer() {
  <Coil d="M-25-8l-3 12M25-8l3 12" width={7.0} color="#5d3823"/>
  <Slab x={-35} y={-28} width={70} height={24} color="#8a5433"/>
  <Slab x={-36} y={-49} width={72} height={32} color="#b9804d"/>
  <Ball x={-6} y={-34} rx={23} ry={11} color="#332c3a"/>
  <Ball x={-6} y={-34} rx={7} ry={4} color="#f4c542"/>
  <Coil d="M27-42l-3 11l-12 2" width={3.5} color="#e9e4da"/>
  for x in [12, 24] { <Ball x={x} y={-10} rx={3} ry={3} color="#f8f1e2"/> }
}

view Plant() {
  <Coil d="M0-25q-4-25 0-50" width={5.0} color="#3c6b35"/>
  for (y, tilt) in [(-68, 3), (-60, -42), (-58, 46), (-42, -66), (-40, 68), (-36, -14)] key tilt {
    <g transform="translate(0 {y}) rotate({tilt})">
      <Lump d="M0 0q-25-22 0-42q25 20 0 42z" color={if tilt < 0 { "#4c9a4f" } else { "#357f49" }}/>
      <Groove d="M0-3v-29"/>
    </g>
  }
  <Lump d="M-20-26h40l-5 28q-15 7-30 0z" color="#c4663a"/>
  <Coil d="M-20-26q20 6 40 0" width={9.0} color="#d57848"/>
  <Thumbprint x={4} y={-8} tilt={70}/>
}

view Lamp() {
  <circle cy="-72" r="72" fill="url(#glow)"/>
  <Ball x={0} y={-3} rx={22} ry={9} color="#7a4c2f"/>
  <Coil d="M0-6q3-30 0-60" width={8.0} color="#96603b"/>
  <Lump d="M-18-106q18-7 36 0l14 44q-32 12-64 0z" color="#ffd766"/>
  for i in -3..=3 {
    <Ball x={i * 10} y={-54 - i * i * 2 / 3} rx={4} ry={4} color="#e8873a"/>
  }
  <Thumbprint x={6} y={-82} tilt={-20} size={1.3}/>
}

const spines: List<Literal> = ["#d9553b", "#f0c04a", "#4f86b8", "#f3ead6", "#5e9c62"]

view Bookcase() {
  <Slab x={-37} y={-106} width={74} height={112} color="#96603b"/>
  for shelf in 0..3 {
    base = -71 + shelf * 34
    <rect x="-30" y={base - 28} width="60" height="29" rx="4" fill="#4d2c1c"/>
    for i in 0..5 - shelf % 2 {
      height = 19 + (i * 5 + shelf * 3) % 7
      <Slab
        x={-28 + i * 11}
        y={base - height - 1}
        width={10}
        height={height}
        color={spines[(i + shelf * 2) % 5]}
      />
    }
  }
}
