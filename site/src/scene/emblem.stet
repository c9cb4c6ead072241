// A small picture of one thing, drawn as it is in the photos.
import ../rules/photos { Thing }
import ./look { Look }
import ./props { Prop }

const daylight = Look { season: none, light: :bright, seed: 0 }
const hue = 350.0

pub view Emblem(thing: Thing) {
  (x, y, size) = closeup(thing)

  <svg
    class="emblem"
    viewBox="{x - size / 2} {y - size / 2} {size} {size}"
    style.background-color={if thing == :fireworks { "#1c2450" } else { "#bfe0f2" }}
    aria-hidden="true"
  >
    match thing {
      :snapshot => <BlankSnapshot/>
      :cake => <props.Cake/>
      // A photo's ball and fireworks could be anywhere.
      :ball => <props.Ball height={0.0}/>
      :fireworks => <props.Burst x={-7.0} y={-3.0} hue={50.0}/><props.Burst
        x={12.0}
        y={5.0}
        hue={hue}
      />
      else => <g transform="translate(-130 -108)">
        <Prop thing={thing} look={daylight} hue={hue}/>
      </g>
    }
  </svg>
}

// The middle of the square that holds a thing, and the length of its side.
table closeup(thing: Thing) -> (Int, Int, Int) {
  :snapshot   => (0, 0, 40)
  :ball       => (-12, 0, 16)
  :picnic     => (0, -6, 38)
  :kite       => (1, -74, 46)
  :sandcastle => (0, -15, 38)
  :sled       => (1, -5, 30)
  :snowman    => (0, -25, 60)
  :tent       => (0, -18, 46)
  :pumpkins   => (0, -9, 32)
  :fireworks  => (2, 1, 42)
  :cake       => (0, -26, 32)
  :christmas  => (0, -34, 80)
  :basket     => (0, -7, 30)
  :balloons   => (3, -63, 40)
  :boxes      => (0, -25, 58)
  :wedding    => (3, -46, 50)
}

view BlankSnapshot() {
  <g transform="rotate(-6)">
    <rect x="-17" y="-14" width="34" height="28" fill="#fff"/>
    <rect x="-14" y="-11" width="28" height="20" fill="#d8f0fa"/>
    <path d="M-14 2q8 -6 15 -1t13 -1v9h-28z" fill="#9cc96a"/>
  </g>
}
