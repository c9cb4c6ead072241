// Buildings, from the inside and the outside.
import ./look { Look }

pub view Room(look: Look, wall: Literal, floor: Literal, sofa: Literal) {
  <rect width="160" height="120" fill={wall}/>
  <rect y="88" width="160" height="32" fill={floor}/>
  <rect y="85" width="160" height="3" fill="#fffaf0"/>
  <ellipse cx="78" cy="108" rx="62" ry="9" fill={sofa} opacity=".45"/>
  <g transform="translate({look.roll(30, -10.0, 14.0)} 0)">
    <rect x="18" y="24" width="38" height="40" fill={look.light.sky}/>
    <path d="M18 54q19 -8 38 0v10h-38z" fill={look.land().ground}/>
    <path d="M18 24h38v40h-38zM37 24v40M18 43h38" fill="none" stroke="#fffaf0" stroke-width="2.2"/>
    <path d="M12 20h11q0 28 -6 50h-5zM62 20h-11q0 28 6 50h5z" fill="#c8604c"/>
    <rect x="100" y="32" width="24" height="17" fill="#7fae8e" stroke="#6d4c35" stroke-width="1.6"/>
    <circle cx="117" cy="38" r="2.6" fill="#fff4c4"/>
    <rect x="86" y="64" width="54" height="26" rx="6" fill={sofa}/>
    <path d="M85 76v12h56v-12" fill="none" stroke={sofa} stroke-width="8" stroke-linecap="round"/>
    <path d="M89 80h48M113 66v14" stroke="#00000022"/>
  </g>
}

fn window_color(look: Look) -> Literal {
  if look.light == :night { "#ffd977" } else { "#eef6fa" }
}

pub view Terrace(look: Look, base: F64) {
  lightness = if look.light == :night { 32 } else { 64 }

  for i in 0..6 {
    (left, top) = (i * 27, base - look.roll(50 + i, 28.0, 44.0))
    <path
      d="M{left} {base}V{top}l13.5 -8l13.5 8V{base}z"
      fill="hsl({i * 67 + 10} 32% {lightness}%)"
    />
    <path
      d="M{left + 4} {top + 7.0}h20M{left + 4} {top + 19.0}h20"
      stroke={window_color(look)}
      stroke-width="6"
      stroke-dasharray="4 3.5"
    />
  }
}

pub view House(look: Look) {
  <path d="M-30 78H190" stroke="#fffaf0" stroke-width="10" stroke-dasharray="2.5 2"/>
  <rect x="6" y="44" width="58" height="40" fill="#f2d27e"/>
  <rect x="48" y="24" width="7" height="14" fill="#8f4a3a"/>
  <path d="M0 46L35 22L70 46z" fill={if look.season == :winter { "#fff" } else { "#a8503c" }}/>
  <rect x="30" y="64" width="11" height="20" fill="#2f6a78"/>
  <path d="M13 56h10M47 56h10M13 71h10M47 71h10" stroke={window_color(look)} stroke-width="9"/>
}

pub view School() {
  <path d="M0 84V48h30l12 -14l12 14h30V84z" fill="#b5654a"/>
  <circle cx="42" cy="47" r="4.5" fill="#fffaf0"/>
  <path d="M42 44v3h2.5" fill="none" stroke="#333" stroke-width=".7"/>
  <path d="M5 60h76M5 74h76" stroke="#eef6fa" stroke-width="8" stroke-dasharray="8 5"/>
}

pub view Barn() {
  <path d="M-30 76H190M-30 81H190" stroke="#8d6a52" stroke-width="1.2"/>
  <path d="M56 84V44a7 7 0 0 1 14 0V84z" fill="#b9c2c8"/>
  <path d="M6 84V54l9 -14l16 -7l16 7l9 14V84z" fill="#b9402f"/>
  <path d="M20 84V62h22V84L20 62M42 62L20 84" fill="none" stroke="#fffaf0" stroke-width="1.6"/>
}

pub view Lighthouse() {
  <path d="M-4 72q22 -16 50 0z" fill="#6f7478"/>
  <path d="M13 66l3 -38h8l3 38z" fill="#fffaf0"/>
  <path d="M14 54h12M15 39h10" stroke="#c8503c" stroke-width="6"/>
  <rect x="16.5" y="22" width="7" height="6" fill="#ffd977"/>
  <path d="M14 22l6 -6l6 6z" fill="#c8503c"/>
}
