// The yellow minibus, facing right. It's 540 units long, and its wheels touch y = 0.
import ../rules/cast { Person }
import ../rules/money { Note }
import ./banknote { Banknote }
import ./looks
import ./portrait { Bust, Mood }

pub data Passenger { key person: Person, mood: Mood }

const body =
  "M14 -150 H462 Q480 -150 488 -134 L514 -84 Q538 -78 540 -56 V-22 H0 V-134 Q0 -150 14 -150Z"

const windows = "M14 -136 H372 V-84 H14Z M444 -136 H470 L497 -84 H444Z"

// The wheels turn whenever `distance` changes.
pub view Danfo(passengers: [Passenger], distance: Int) {
  <ellipse cx="270" cy="0" rx="285" ry="6" opacity="0.3"/>
  <g class="coachwork">
    <path d={windows} fill="#cfe3df"/>
    for i, passenger in passengers {
      <g
        class="passenger"
        data-person={passenger.person.name}
        style.transform="translate({12 + i * 50}px, -139px) scale(0.6)"
      >
        <Bust look={looks.look_of(passenger.person)} mood={passenger.mood}/>
      </g>
    }
    <g transform="translate(436 -138) scale(0.58)"><Bust look={looks.driver}/></g>
    <path
      d="{body} {windows}"
      fill="#ffc20e"
      fill-rule="evenodd"
      stroke="#1b1714"
      stroke-width="2.5"
    />
    <path d="M117 -136 v52 M217 -136 v52 M317 -136 v52" stroke="#e0a400" stroke-width="4"/>
    <path d="M1 -73 H528 M1 -61 H538" stroke="#1b1714" stroke-width="7"/>
    <text class="slogan" x="252" y="-34" text-anchor="middle">"NO CONDITION IS PERMANENT"</text>
    <path
      d="M40 -151 v-10 H300 v10 M126 -151 v-10 M214 -151 v-10"
      fill="none"
      stroke="#1b1714"
      stroke-width="3"
    />
    <path d="M-5 -24 h34 M512 -24 h34" stroke="#57534e" stroke-width="9" stroke-linecap="round"/>
    <rect x="529" y="-54" width="11" height="14" rx="3" fill="#fff6d0" stroke="#1b1714"/>
    <rect y="-52" width="7" height="16" fill="#d2382b"/>
    <rect x="380" y="-138" width="56" height="114" rx="3" fill="#241e1a"/>
    <Conductor/>
  </g>
  for x in [86, 472] { <Wheel x={x} distance={distance}/> }
}

view Wheel(x: Int, distance: Int) {
  <g transform="translate({x} -24)">
    <circle r="25" fill="#1b1714"/>
    <g class="wheel" style.transform="rotate({distance}deg)">
      <circle r="13" fill="#cfcac0"/>
      <circle r="8" fill="none" stroke="#57534e" stroke-width="3" stroke-dasharray="3 7"/>
    </g>
  </g>
}

// The player hangs out of the door, with notes folded between their fingers.
view Conductor() {
  <g transform="translate(406 -24) rotate(6) scale(0.66)" stroke-linecap="round" fill="none">
    <path d="M-12 -60 L-16 0 M12 -60 L26 -30 L18 0" stroke="#27508f" stroke-width="18"/>
    <path d="M-28 -102 L-52 -140 L-52 -186" stroke={looks.conductor.skin} stroke-width="12"/>
    <g class="waving">
      for i, note in Note.all key i {
        <g transform="translate(66 -184) rotate({i * 26 - 130}) scale(0.42 0.26) translate(0 -31)">
          <Banknote note={note}/>
        </g>
      }
      <path d="M28 -102 L58 -136 L66 -184" stroke={looks.conductor.skin} stroke-width="12"/>
    </g>
    <path d="M-34 -101 H34 L26 -52 H-26Z" fill={looks.conductor.cloth}/>
    <g transform="translate(-50 -200)"><Bust look={looks.conductor} mood={:glad}/></g>
  </g>
}
