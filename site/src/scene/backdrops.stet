// What each place looks like.
import ../rules/places { Place }
import ./buildings { Barn, House, Lighthouse, Room, School, Terrace }
import ./look { Look }
import ./nature { Ground, Hills, Pine, Sky, Tree }

pub view Backdrop(place: Place, look: Look) {
  if place.setting() == :outdoors { <Sky look={look}/> }
  match place {
    :flat => <Room look={look} wall="#a9cfc8" floor="#8d6a52" sofa="#d9a13b"/>
    :house => <Room look={look} wall="#f3dfc0" floor="#c0915f" sofa="#5d7fa3"/>
    :town => <Terrace look={look} base={84.0}/><rect y="84" width="160" height="36" fill="#b3aaa2"/>
    :canal => <Terrace look={look} base={72.0}/><Water look={look} top={72}/><Ground
      look={look}
      top={94}
    />
    :garden => <Meadow look={look}><House look={look}/></Meadow>
    :common => <Meadow look={look}>
      <Tree look={look} x={18.0} size={1.3}/><Tree look={look} x={52.0} size={0.7}/>
    </Meadow>
    :school => <Meadow look={look}><School/></Meadow>
    :farm => <Meadow look={look}><Barn/></Meadow>
    :woods => <Woods look={look}/>
    :beach => <Beach look={look}/>
    :harbor => <Water look={look} top={62}/><Lighthouse/><rect
      y="94"
      width="160"
      height="26"
      fill="#a8825c"
    />
    :lake => <Lake look={look}/>
    :mountains => <Mountains look={look}/>
  }
}

view Meadow(look: Look, children: view()) {
  <Hills look={look}/>
  <Ground look={look}/>
  <g transform="translate({look.roll(30, -8.0, 24.0)} 0)">children()</g>
  <Tree look={look} x={look.roll(31, 148.0, 158.0)} size={1.2}/>
}

view Woods(look: Look) {
  <Hills look={look}/>
  for i in 0..6 { <Pine look={look} x={F64(i * 32)} y={80.0}/> }
  <Ground look={look} top={80}/>
  for i in 0..4 {
    <Tree
      look={look}
      x={F64(i * 42) + look.roll(30 + i, 4.0, 28.0)}
      size={look.roll(35 + i, 1.2, 1.8)}
    />
  }
}

view Water(look: Look, top: Int) {
  <rect y={top} width="160" height="60" fill={look.light.water}/>
  <path d="M0 {top + 7}h160M-14 {top + 15}h174" stroke="#ffffff66" stroke-dasharray="9 21"/>
  <g transform="translate({look.roll(40, 60.0, 148.0)} {top + 6})">
    <path d="M-9 0h18l-3 4h-12z" fill="#c8503c"/>
    <path d="M0 -1V-17L8 -1zM-1.5 -1V-13L-7 -1z" fill="#fffaf0"/>
  </g>
}

view Beach(look: Look) {
  <Water look={look} top={58}/>
  <path d="M-5 86q40 -9 85 -2t85 -3V125H-5z" fill="#f1d9a3" stroke="#fff" stroke-width="2.5"/>
  <g transform="translate({look.roll(41, 8.0, 30.0)} 96) rotate(8)">
    <path d="M0 0V-34" stroke="#7a6248" stroke-width="1.2"/>
    <path d="M-18 -30a18 12 0 0 1 36 0z" fill="#e4572e"/>
    <path d="M-6 -30a6 12 0 0 1 12 0z" fill="#fffaf0"/>
  </g>
}

view Lake(look: Look) {
  <Hills look={look}/>
  <Water look={look} top={70}/>
  <Ground look={look} top={92}/>
  <Pine look={look} x={look.roll(42, 4.0, 22.0)} y={94.0}/>
}

view Mountains(look: Look) {
  <path d="M-20 84L38 18L74 58L112 26L180 84z" fill="#8195b3"/>
  <path
    d="M38 18l18 20l-11 -3l-7 7l-7 -7l-10 2zM112 26l18 15l-11 -1l-7 5l-6 -5l-10 0z"
    fill="#fff"
  />
  <Ground look={look}/>
  for i in 0..3 {
    <Pine look={look} x={F64(i * 62) + look.roll(43 + i, 0.0, 30.0)}/>
  }
}
