// The things that an outing is about. Each stands on the origin.
import ../rules/photos { Thing }
import ./look { Look }

pub view Prop(thing: Thing, look: Look, hue: F64) {
  <g data-thing={thing.name} transform="translate(130 108)">
    match thing {
      :snapshot => {}
      :ball => <Ball height={look.roll(61, 5.0, 40.0)}/>
      :picnic => <Picnic/>
      :kite => <Kite hue={hue}/>
      :sandcastle => <Sandcastle hue={hue}/>
      :sled => <Sled/>
      :snowman => <Snowman hue={hue}/>
      :tent => <Tent/>
      :pumpkins => <Pumpkins/>
      :fireworks => <Fireworks look={look}/>
      :cake => <Balloons hue={hue}/><Cake/>
      :christmas => <ChristmasTree hue={hue}/>
      :basket => <Basket/>
      :balloons => <Balloons hue={hue}/>
      :boxes => <Boxes/>
      :wedding => <FlowerArch/>
    }
  </g>
}

pub view Ball(height: F64) {
  <circle cx="-12" cy={-height} r="5" fill="#fff" stroke="#333" stroke-dasharray="2.6"/>
  <circle cx="-12" cy={-height} r="1.8" fill="#333"/>
}

view Picnic() {
  <path d="M-16 -7h32l7 12h-46z" fill="#d8564a"/>
  <path d="M-18 -3h36M-20 1h40M-7 -7l-3 12M7 -7l3 12" stroke="#ffffff99" stroke-width="1.6"/>
  <path d="M-5 -11a5 6 0 0 1 10 0" fill="none" stroke="#8a5a2b" stroke-width="1.3"/>
  <path d="M-8 -11h16l-2 9h-12z" fill="#b98443"/>
}

view Kite(hue: F64) {
  <path
    d="M0 -66Q-14 -36 -46 -24M0 -66q10 6 4 12t8 10"
    fill="none"
    stroke="#fff"
    stroke-width=".7"
  />
  <path d="M4 -94l10 12L0 -66l-7 -18z" fill="hsl({hue} 75% 55%)"/>
  <path d="M4 -94L0 -66l-7 -18z" fill="#ffffff55"/>
}

view Sandcastle(hue: F64) {
  <path d="M-15 0v-15h3v2h3v-2h3v6h2v-13h8v13h2v-6h3v2h3v-2h3V0z" fill="#d2a95e"/>
  <path d="M0 -22v-9l7 2.5l-6 2.5v4z" fill="hsl({hue} 75% 50%)"/>
}

view Sled() {
  <path d="M-16 0h28q7 0 5 -8M-10 0v-6M7 0v-6" fill="none" stroke="#5b4636" stroke-width="1.5"/>
  <rect x="-16" y="-9" width="29" height="3.6" rx="1.5" fill="#cf3f34"/>
}

view Snowman(hue: F64) {
  <path d="M-19 -34l11 7M19 -34l-11 7" stroke="#6d4c35" stroke-width="1.3"/>
  <g fill="#fff" stroke="#c3d3e4" stroke-width=".8">
    <circle cy="-10" r="12"/>
    <circle cy="-26" r="9"/>
    <circle cy="-39" r="6.5"/>
  </g>
  <path d="M-7 -44h14v-1.6h-3v-7h-8v7h-3z" fill="#333"/>
  <path
    d="M-2.4 -41h.1M2.4 -41h.1M0 -26h.1M0 -21h.1"
    stroke="#333"
    stroke-width="1.6"
    stroke-linecap="round"
  />
  <path d="M0 -39.6l-7 1.6l7 1z" fill="#ee7d22"/>
  <path d="M-6 -33h12M4 -33v9" stroke="hsl({hue} 70% 50%)" stroke-width="3" stroke-linecap="round"/>
}

view Tent() {
  <path d="M-24 0L0 -36L24 0z" fill="#ea8a2f"/>
  <path d="M-8 0L0 -28L8 0z" fill="#6b3a17"/>
}

view Pumpkins() {
  for x in [-10, 9] {
    <g transform="translate({x} {x / 4})">
      <path d="M0 -14l1 -4" stroke="#4c7a38" stroke-width="2"/>
      <ellipse cy="-7" rx="9" ry="7.5" fill="#ee7d22"/>
      <path d="M-5 -8l2 -3l1.5 3zM5 -8l-2 -3l-1.5 3zM-5 -5.5h10q-5 6 -10 0z" fill="#4a2408"/>
    </g>
  }
}

view Fireworks(look: Look) {
  for i in 0..3 {
    (x, y) = (F64(i * -48) + look.roll(62 + i, -12.0, 12.0), look.roll(65 + i, -92.0, -76.0))
    <Burst x={x} y={y} hue={look.roll(68 + i, 0.0, 360.0)}/>
  }
}

pub view Burst(x: F64, y: F64, hue: F64) {
  <g fill="none" stroke="hsl({hue} 95% 72%)">
    <circle cx={x} cy={y} r="7" stroke-width="8" stroke-dasharray=".6 2.54"/>
    <circle cx={x} cy={y} r="14" stroke-width="1.6" stroke-dasharray="1.2 5.08"/>
  </g>
}

view Balloons(hue: F64) {
  for i in 0..3 {
    (x, y) = (i * 11 - 8, -62 - i % 2 * 10)
    <path d="M{x} {y}L6 -8" stroke="#00000044" stroke-width=".5"/>
    <ellipse cx={x} cy={y} rx="6" ry="7.5" fill="hsl({hue + F64(i) * 110.0} 72% 62%)"/>
  }
}

pub view Cake() {
  <path d="M-13 0v-18M13 0v-18" stroke="#6d4c35" stroke-width="2.4"/>
  <rect x="-18" y="-21" width="36" height="6" rx="1" fill="#fffaf0"/>
  <rect x="-10" y="-31" width="20" height="10" rx="2" fill="#e77f9c"/>
  <path d="M-10 -26h20M-5 -31v-5M0 -31v-5M5 -31v-5" stroke="#fff" stroke-width="1.2"/>
  <path d="M-5 -38v.4M0 -38v.4M5 -38v.4" stroke="#ffb62e" stroke-width="2" stroke-linecap="round"/>
}

view ChristmasTree(hue: F64) {
  <path d="M0 -68l13 22h-6l12 20h-7l11 20h-46l11 -20h-7l12 -20h-6z" fill="#2f6f4a"/>
  <g stroke-width="3.6" stroke-linecap="round">
    <path d="M-4 -50h.1M7 -32h.1M-11 -13h.1M4 -19h.1" stroke="#e4483c"/>
    <path d="M0 -69h.1M3 -43h.1M-7 -30h.1M13 -11h.1" stroke="#ffd24d"/>
  </g>
  <rect x="-8" y="-8" width="16" height="11" fill="hsl({hue} 62% 55%)"/>
  <path d="M0 -8v11M-8 -3h16" stroke="#fff4c4" stroke-width="1.6"/>
}

view Basket() {
  <ellipse cy="-9" rx="16" ry="4.5" fill="#c8503c"/>
  <path d="M-18 -11q18 9 36 0l-3 11h-30z" fill="#b98443"/>
  <path d="M-4 -3h8M-4 -4v2M4 -4v2" stroke="#fffaf0" stroke-width="1.8" stroke-linecap="round"/>
}

view Boxes() {
  for (x, y) in [(-22, -17), (1, -17), (-12, -34), (-8, -51)] key x {
    <rect x={x} y={y} width="22" height="17" fill="#cf9f62" stroke="#a87a42" stroke-width=".7"/>
    <path d="M{x + 11} {y}v7M{x + 3} {y + 13}h6" stroke="#f4e4c4" stroke-width="3"/>
  }
}

view FlowerArch() {
  arch = "M-14 0V-48a17 17 0 0 1 34 0V0"

  <g fill="none" stroke-linecap="round">
    <path d={arch} stroke="#3f7d47" stroke-width="5"/>
    <path d={arch} stroke="#fff" stroke-width="5.5" stroke-dasharray="0 7"/>
    <path d={arch} stroke="#f29ab5" stroke-width="6" stroke-dasharray="0 21"/>
  </g>
}
