// The sky, the ground and what grows on it.
import ./look { Look }

pub view Sky(look: Look) {
  <rect width="160" height="120" fill={look.light.sky}/>
  for top in [26, 42, 56] {
    <rect y={top} width="160" height="70" fill={look.light.haze} opacity=".35"/>
  }
  if look.light != :overcast {
    height = if look.light == :golden { 48 } else { 18 }
    <circle
      cx={look.roll(10, 15.0, 145.0)}
      cy={height}
      r="7"
      fill="#fff4c4"
      stroke="#fff4c444"
      stroke-width="6"
    />
  }
  if look.light != :night {
    for i in 0..3 {
      (x, y) = (look.roll(11 + i, -10.0, 140.0), look.roll(14 + i, 14.0, 42.0))
      <path d="M{x} {y}a5 5 0 0 1 5 -6a8 8 0 0 1 15 -1a5.5 5.5 0 0 1 8 7z" fill="#ffffffcc"/>
    }
  }
}

pub view Hills(look: Look) {
  (left, right) = (look.roll(20, 44.0, 64.0), look.roll(21, 48.0, 66.0))

  <path d="M0 70Q40 {left} 85 70Q125 {right} 160 66V120H0z" fill={look.land().hill}/>
}

pub view Ground(look: Look, top: Int = 82) {
  <path class="ground" d="M0 {top}q80 -5 160 0V120H0z" fill={look.land().ground}/>
}

pub view Tree(look: Look, x: F64, size: F64 = 1.0) {
  <g transform="translate({x} 83) scale({size})">
    <path
      d="M0 0V-36M0 -16l-9 -12M0 -20l9 -11"
      stroke="#6d4c35"
      stroke-width="2.6"
      stroke-linecap="round"
    />
    if look.season != :winter {
      <circle cx="-8" cy="-26" r="9.5" fill={look.land().deep_leaf}/>
      <circle cx="8" cy="-27" r="10" fill={look.land().deep_leaf}/>
      <circle cy="-35" r="11.5" fill={look.land().leaf}/>
    }
  </g>
}

pub view Pine(look: Look, x: F64, y: F64 = 85.0) {
  <g transform="translate({x} {y})">
    <path d="M0 -36l8 14h-4l7 12h-4l6 10h-26l6 -10h-4l7 -12h-4z" fill="#2f6650"/>
    if look.season == :winter { <path d="M0 -36l6 11l-6 -3l-6 3z" fill="#fff"/> }
  </g>
}

// Snow, petals or leaves in the air.
pub view Flurry(look: Look) {
  if look.season is none or look.season == :summer { return }

  count = if look.season == :winter { 26 } else { 8 }
  specks = List.filled_by(
    count,
    i => "M{look.roll(100 + i, 0.0, 160.0)} {look.roll(200 + i, 0.0, 115.0)}h.1",
  )

  <path d={specks.join("")} stroke={look.land().leaf} stroke-width="1.6" stroke-linecap="round"/>
}
