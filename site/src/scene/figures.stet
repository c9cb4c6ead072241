// The family, drawn at the age that each of them was. A figure stands on the origin.
import ../rules/calendar { Season }
import ../rules/photos { Person }

table skin(person: Person) -> Literal {
  :ana or :priya => "#b9794e"
  :maya or :theo => "#d9a074"
  else           => "#f2c6a2"
}

fn hair(person: Person, age: F64) -> Literal {
  if age > 56.0 { return "#dcd8d4" }
  if person == :dad {
    return if age > 42.0 { "#8f7a6a" } else { "#8a4f2a" }
  }

  if person == :theo { "#6b3f22" } else { "#2e1f1c" }
}

pub data Pose { season: Season?, hue: F64, arms: F64, is_dressed_up: Bool }

pub view Figure(person: Person, age: F64, pose: Pose) {
  <g data-person={person.name}>
    <ellipse rx="9" ry="1.8" fill="#00000022"/>
    if person == :biscuit {
      <Dog size={min(0.6 + age * 0.4, 1.0)} wag={pose.arms / 4.0}/>
    } else if age < 1.0 {
      <Baby person={person} hue={pose.hue}/>
    } else {
      height = min(0.32 + age * 0.043, 1.0)
      <g class="body" transform="scale({0.45 + height * 0.55} {height})">
        <Body person={person} pose={pose}/>
      </g>
      <g transform="translate(0 {-40.0 * height - 5.5}) scale({0.78 + height * 0.22})">
        <Head person={person} age={age}/>
        if pose.season == :winter and age < 14.0 { <WoolHat hue={pose.hue + 150.0}/> }
      </g>
    }
  </g>
}

view Body(person: Person, pose: Pose) {
  is_bride = pose.is_dressed_up and person == :ana
  lightness = if is_bride { 97 } else if pose.is_dressed_up and person == :dad { 18 } else { 52 }
  is_warm = pose.season == :summer and not pose.is_dressed_up

  <g stroke-linecap="round">
    <path
      d="M-3 -20V-2M3 -20V-2"
      stroke-width="4.4"
      stroke={if is_warm { skin(person) } else { "#3d4a66" }}
    />
    <path d="M-5 -1h2.5M2.5 -1h2.5" stroke-width="3" stroke="#4a352a"/>
    for side in [-1, 1] {
      <g transform="scale({side} 1) translate(6 -36) rotate({-pose.arms})">
        <path d="M0 0V16" stroke-width="3.2" stroke={skin(person)}/>
        <path
          d="M0 0V{if is_warm { 5 } else { 13 }}"
          stroke-width="4"
          stroke="hsl({pose.hue} 40% {lightness - 6}%)"
        />
      </g>
    }
    <g fill="hsl({pose.hue} 44% {lightness}%)">
      <rect x="-7" y="-40" width="14" height="24" rx="4.5"/>
      if is_bride {
        <path d="M-6 -27h12L13 0H-13z"/>
      } else if person is :ana | :maya | :rose {
        <path d="M-7 -26h14L10 -11H-10z"/>
      }
    </g>
    if pose.season == :winter {
      <path d="M-5 -38h10M3 -38v9" stroke-width="3.4" stroke="hsl({pose.hue + 150.0} 65% 62%)"/>
    }
  </g>
}

// A head is centered on the origin, and has a radius of 7.
pub view Head(person: Person, age: F64) {
  if person == :biscuit {
    <DogHead/>
    return
  }

  <g fill={hair(person, age)}>
    match person {
      :ana => <path d="M-8.5 0a8.5 8.5 0 0 1 17 0l1 11h-5V0h-9v11h-5z"/>
      :priya => <path d="M-8.8 0a8.8 8.8 0 0 1 17.6 0v5.5H-8.8z"/>
      :maya => <path
        d="M-8.5 0l-.6 3M8.5 0l.6 3"
        stroke={hair(person, age)}
        stroke-width="4.4"
        stroke-linecap="round"
      />
      :rose => <circle cy="-8.5" r="3.4"/>
      :joe => <ellipse cy="-1.5" rx="8.4" ry="3.4"/>
      else => {}
    }
    <circle r="7" fill={skin(person)}/>
    if person != :joe {
      <path d="M-7.4 0a7.4 7.8 0 0 1 14.8 0Q5 -2 3 -4.4Q-2 -2 -7.4 0z"/>
    }
    if person == :dad { <path d="M-7 0a7 8 0 0 0 14 0Q5 3.6 0 2.2Q-5 3.6 -7 0z"/> }
  </g>
  <g fill="none" stroke="#33261f" stroke-linecap="round">
    <path d="M-2.6 0v.3M2.6 0v.3" stroke-width="1.5"/>
    <path
      d="M-2 3.5q2 1.8 4 0"
      stroke-width=".8"
      stroke={if person == :dad { "#fff" } else { "#8c3b2e" }}
    />
    if person is :rose | :joe {
      <circle cx="-2.7" r="2.2" stroke-width=".5"/>
      <circle cx="2.7" r="2.2" stroke-width=".5"/>
    }
  </g>
}

view WoolHat(hue: F64) {
  <path d="M-7.6 -3a7.6 7 0 0 1 15.2 0z" fill="hsl({hue} 65% 58%)"/>
  <path d="M-7 -3.4h14M0 -11v.1" stroke="#fff" stroke-width="2.6" stroke-linecap="round"/>
}

view Baby(person: Person, hue: F64) {
  <circle cx="-2" cy="-19" r="4.4" fill={skin(person)}/>
  <path d="M-3 -20v.1M0 -20v.1" stroke="#33261f" stroke-linecap="round"/>
  <path d="M10 -16l3 -7h3" fill="none" stroke="#555" stroke-width="1.2"/>
  <path d="M-11 -16h21a10.5 11 0 0 1 -21 0a11 11 0 0 1 9 -11l-4 11z" fill="hsl({hue} 40% 45%)"/>
  for x in [-6, 5] {
    <circle cx={x} cy="-3" r="2.6" fill="#eee" stroke="#444" stroke-width="1.2"/>
  }
}

view Dog(size: F64, wag: F64) {
  <g transform="scale({size})" stroke-linecap="round">
    <path
      d="M0 0q5 -1 5 -7"
      transform="translate(8 -11) rotate({wag})"
      fill="none"
      stroke="#c98a3f"
      stroke-width="2.6"
    />
    <path d="M-6 -8v7M-2 -8v7M4 -8v7M7.5 -8v7" stroke="#c98a3f" stroke-width="2.8"/>
    <ellipse cx="1" cy="-10" rx="9.5" ry="5.2" fill="#e0a556"/>
    <g transform="translate(-6 -17) scale(.85)"><DogHead/></g>
  </g>
}

view DogHead() {
  <circle r="6.8" fill="#e0a556"/>
  <path d="M-6 -4l-1.8 6M6 -4l1.8 6" stroke="#9c6128" stroke-width="4" stroke-linecap="round"/>
  <ellipse cy="3" rx="3.8" ry="3" fill="#f8e6c8"/>
  <path d="M0 5v1.4" stroke="#e8707a" stroke-width="2" stroke-linecap="round"/>
  <path
    d="M-2.6 -1.4v.1M2.6 -1.4v.1M-.5 1.8h1"
    stroke="#33261f"
    stroke-width="1.7"
    stroke-linecap="round"
  />
}
