// Everything in the picture is made of balls, slabs and coils of plasticine. They're shaded by
// gradients and not by filters, which are slow to animate on a phone.
import ./outline

// The page draws this once, and every picture refers to it.
pub view Lighting() {
  <svg class="lighting" aria-hidden="true">
    <radialGradient id="roundness" cx="0.4" cy="0.32" r="0.72" fx="0.32" fy="0.2">
      <stop offset="0" stop-color="#fff" stop-opacity="0.42"/>
      <stop offset="0.45" stop-color="#fff" stop-opacity="0"/>
      <stop offset="0.55" stop-color="#2b1020" stop-opacity="0"/>
      <stop offset="1" stop-color="#2b1020" stop-opacity="0.4"/>
    </radialGradient>
    <linearGradient id="flatness" x2="0.6" y2="1">
      <stop offset="0" stop-color="#fff" stop-opacity="0.14"/>
      <stop offset="0.5" stop-color="#fff" stop-opacity="0"/>
      <stop offset="0.5" stop-color="#2b1020" stop-opacity="0"/>
      <stop offset="1" stop-color="#2b1020" stop-opacity="0.1"/>
    </linearGradient>
    <linearGradient id="rim" x2="0.3" y2="1">
      <stop offset="0" stop-color="#fff" stop-opacity="0.3"/>
      <stop offset="1" stop-color="#2b1020" stop-opacity="0.16"/>
    </linearGradient>
    <linearGradient id="gaze" x2="0" y2="1">
      <stop offset="0" stop-color="#2f9fc4" stop-opacity="0"/>
      <stop offset="1" stop-color="#2f9fc4" stop-opacity="0.55"/>
    </linearGradient>
    <radialGradient id="glow">
      <stop offset="0" stop-color="#fff3b8" stop-opacity="0.75"/>
      <stop offset="1" stop-color="#fff3b8" stop-opacity="0"/>
    </radialGradient>
    <radialGradient id="shade">
      <stop offset="0.5" stop-color="#2b1020" stop-opacity="0.36"/>
      <stop offset="1" stop-color="#2b1020" stop-opacity="0"/>
    </radialGradient>
  </svg>
}

pub view Ball(x: Int, y: Int, rx: Int, ry: Int, color: Literal) {
  <Lump d={outline.ball(x, y, rx, ry)} color={color}/>
}

pub view Lump(d: Str, color: Literal) {
  <path class="crease" d={d}/>
  <path class="clay" d={d} style.fill={color}/>
  <path d={d} fill="url(#roundness)"/>
}

pub view Slab(x: Int, y: Int, width: Int, height: Int, color: Literal) {
  d = outline.slab(x, y, width, height)

  <path class="crease deep" d={d}/>
  <path class="clay" d={d} style.fill={color}/>
  <path d={d} fill="url(#flatness)" stroke="url(#rim)" stroke-width="2"/>
}

pub view Coil(d: Str, width: F64, color: Literal) {
  <g class="coil" stroke-width={width}>
    <path d={d} stroke="#2b102055" transform="translate({width * 0.08} {width * 0.2})"/>
    <path class="clay" d={d} style.stroke={color}/>
    <g stroke="#ffffff20" transform="translate({width * -0.12} {width * -0.16})">
      <path d={d} stroke-width={width * 0.55}/>
      <path d={d} stroke-width={width * 0.25}/>
    </g>
  </g>
}

// A line that's been scored with a modelling tool.
pub view Groove(d: Str) { <path class="groove" d={d}/> }

pub view Thumbprint(x: Int, y: Int, tilt: Int, size: F64 = 1.0) {
  ridges = "M0 2v-3M-2.4 4v-5a2.4 3 0 0 1 4.8 0v3M-4.6 6q-.6-3-.2-7a4.8 5.6 0 0 1 9.6 0q.2 5-2.6 8M-7 3v-4a7 8 0 0 1 11-6.6M6.6-4q1.4 5-.6 9"

  <g class="thumbprint" transform="translate({x} {y}) rotate({tilt}) scale({size})">
    <path d={ridges} stroke="#ffffff48" transform="translate(0.7 0.7)"/>
    <path d={ridges} stroke="#2b102040"/>
  </g>
}

pub view Shadow(rx: Int) {
  <ellipse cx="3" cy="1" rx={rx} ry={rx * 2 / 5} fill="url(#shade)"/>
}
