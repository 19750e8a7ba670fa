// A picture of the trombone and its player, which follows the horn.
import ../rules/horn { Horn }
import ../rules/spots
import ../rules/tube { Slide }
import ./colors { hue }

// Where the hand is when the slide is closed.
const hand_x = 240.0

// The picture is drawn at two millimeters to a unit.
fn shift(slide: Slide) -> F64 { F64(slide) / 2.0 }

pub view Instrument(trombone: Horn) {
  meters = (F64(tube.length(trombone.hand.slide)) / 1000.0).to_fixed(2)

  <figure style.--hue={hue(trombone.harmonic)}>
    <Drawing trombone={trombone}/>
    <figcaption class="caption">
      "{meters} m of tube holds "
      <b>{trombone.harmonic.with_noun("half-wave", "half-waves")}</b>
    </figcaption>
  </figure>
}

view Drawing(trombone: Horn) {
  slide = trombone.hand.slide

  <svg
    class="instrument"
    viewBox="0 0 900 156"
    role="img"
    aria-label="A trombone with its slide {slide / 10} cm out"
  >
    <linearGradient id="sheen" x1="0" y1="0" x2="0" y2="1">
      <stop offset="0" stop-color="#a9772a"/>
      <stop offset="0.42" stop-color="#ffeaa6"/>
      <stop offset="0.56" stop-color="#dba843"/>
      <stop offset="1" stop-color="#7d5318"/>
    </linearGradient>
    <Ruler/>
    <BellSection/>
    <g class="outer-slide" transform="translate({shift(slide)} 0)">
      <Tubing path="M 228 94 H 562 a 13 13 0 0 1 0 26 H 228"/>
      <line class="brace" x1={hand_x} x2={hand_x} y1="94" y2="120"/>
      <rect class="skin" x={hand_x - 9.0} y="99" width="18" height="16" rx="7"/>
    </g>
    if trombone.is_blowing { <StandingWave trombone={trombone}/> }
    <Face trombone={trombone}/>
  </svg>
}

view Ruler() {
  for spot in spots.of_harmonic(4) key spot.position {
    x = hand_x + shift(spot.slide())
    <line class="tick" x1={x} x2={x} y1="130" y2="136"/>
    <text class="number" x={x} y="150">"{spot.position}"</text>
  }
}

view Tubing(path: Literal) {
  <path class="tubing" d={path}/>
  <path class="glint" d={path}/>
}

view BellSection() {
  <path class="inner-slide" d="M 190 94 H 552 M 190 120 H 552"/>
  <path class="brace" d="M 52 42 V 120 M 206 94 V 120"/>
  <Tubing path="M 214 120 H 48 a 39 39 0 0 1 0 -78 H 130"/>
  <path fill="url(#sheen)" d="M 120 37.5 C 290 35 352 34 376 3 V 81 C 352 50 290 49 120 46.5 Z"/>
  <ellipse class="rim" cx="376" cy="42" rx="6" ry="39"/>
  <path class="mouthpiece" d="M 164 86 q 10 0 13 5 H 194 v 6 H 177 q -3 5 -13 5 Z"/>
}

// The harmonic's number is how many half-waves fit in the tube, and each is drawn as one glow.
view StandingWave(trombone: Horn) {
  bow = 562.0 + shift(trombone.hand.slide)

  <path
    class="wave"
    pathLength={trombone.harmonic * 10}
    d="M 170 94 H {bow} a 13 13 0 0 1 0 26 H 48 a 39 39 0 0 1 0 -78 H 372"
  />
  for ripple in 0..3 {
    <path class="ripple" style.--turn={ripple} d="M 390 18 q 14 24 0 48"/>
  }
}

// Tighter lips raise the eyebrow and redden the cheek.
view Face(trombone: Horn) {
  effort = (F64(trombone.hand.lips) / F64(horn.tightest)).round_to(2)

  <circle class="skin" cx="120" cy="80" r="41"/>
  <circle class="skin" cx="160" cy="76" r="7"/>
  <path
    class="hair"
    d="M 82 98 C 62 50 112 18 153 50 C 136 54 118 50 108 62 C 100 72 100 92 82 98 Z"
  />
  <circle class="skin" cx="101" cy="82" r="7"/>
  <path class="feature" d="M 134 {64.0 - 7.0 * effort} q 7 {-6.0 * effort} 14 0"/>
  if trombone.is_blowing {
    <path class="feature" d="M 136 70 q 5 4 11 0"/>
  } else {
    <circle class="hair" cx="142" cy="71" r="3"/>
  }
  <circle
    class="flush"
    cx="134"
    cy="94"
    r={if trombone.is_blowing { 14 } else { 9 }}
    opacity={0.15 + 0.7 * effort}
  />
  <ellipse class="flush" cx="160" cy="94" rx="5" ry={9.0 - 6.0 * effort}/>
}
