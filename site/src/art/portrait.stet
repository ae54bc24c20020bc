// A head and shoulders, drawn in a square of 100 units.
import ../rules/cast { Person }
import ./looks { Detail, Look }

pub type Mood = calm | glad | cross

const black_hair: Literal = "#17110f"

pub view Portrait(person: Person, mood: Mood = :calm) {
  <svg class="portrait temper-{person.temper.name}" viewBox="6 2 88 88" aria-hidden="true">
    <Bust look={looks.look_of(person)} mood={mood}/>
  </svg>
}

pub view Bust(look: Look, mood: Mood = :calm) {
  <g class="bust mood-{mood.name}">
    <HairBehind look={look}/>
    <path d="M14 100 Q14 76 38 73 H62 Q86 76 86 100Z" fill={look.cloth}/>
    <path d="M41 60 V73 Q50 84 59 73 V60Z" fill={look.skin}/>
    <path d="M38 73 Q50 88 62 73" fill="none" stroke={look.accent} stroke-width="3.5"/>
    <path d="M41 64 Q50 75 59 64Z" fill="#000" opacity="0.2"/>
    <ellipse cx="50" cy="49" rx="21.5" ry="4.5" fill={look.skin}/>
    <ellipse cx="50" cy="47" rx="18.5" ry="22" fill={look.skin}/>
    <HairInFront look={look}/>
    for detail in look.details { <Adornment detail={detail} look={look}/> }
    <Face mood={mood}/>
  </g>
}

table brows(mood: Mood) -> Str {
  :calm  => "M38 41.5 q4 -2 8 -0.5 M62 41.5 q-4 -2 -8 -0.5"
  :glad  => "M38 41 q4 -3.5 8 -1 M62 41 q-4 -3.5 -8 -1"
  :cross => "M38 40 l8 3.5 M62 40 l-8 3.5"
}

view Face(mood: Mood) {
  for x in [42, 58] {
    <ellipse cx={x} cy="47" rx="3.4" ry="2.7" fill="#fff8ee"/>
    <circle cx={x} cy="47" r="1.9" fill={black_hair}/>
  }
  <g fill="none" stroke-linecap="round">
    <path d={brows(mood)} stroke={black_hair} stroke-width="1.8"/>
    <path d="M46 54 q4 3 8 0" stroke="#000" stroke-opacity="0.35" stroke-width="1.5"/>
    match mood {
      :calm => <path d="M44.5 60.5 q5.5 2.6 11 0" stroke="#26110c" stroke-width="2"/>
      :cross => <path d="M44.5 62 q5.5 -3.4 11 0" stroke="#26110c" stroke-width="2"/>
      :glad => <path d="M43 59 h14 q-2 6 -7 6 t-7 -6Z" fill="#fff8ee" stroke="#26110c"/>
    }
  </g>
}

view HairBehind(look: Look) {
  match look.hair {
    :braids => <path
      d="M32 36 Q24 60 25 86 M68 36 Q76 60 75 86 M36 40 L32 80 M64 40 L68 80"
      fill="none"
      stroke={black_hair}
      stroke-width="7"
      stroke-dasharray="4 3"
      stroke-linecap="round"
    />
    :bob => <path d="M25 66 Q20 20 50 20 T75 66 Q50 74 25 66Z" fill={black_hair}/>
    :bun => <circle cx="50" cy="18" r="11" fill={black_hair}/>
    :locs => <path
      d="M34 34 L23 44 M35 30 L22 30 M39 27 L29 17 M46 25 L42 12 M54 25 L58 12 M61 27 L71 17 M65 30 L78 30 M66 34 L77 44"
      stroke={black_hair}
      stroke-width="7"
      stroke-linecap="round"
    />
    :gele => {
      <path
        d="M31 42 Q8 26 19 11 Q32 12 38 6 Q52 9 62 3 Q72 10 85 9 Q92 28 69 42Z"
        fill={look.accent}
      />
      <path
        d="M34 32 L24 15 M43 26 L39 10 M55 25 L62 8 M65 31 L80 14"
        stroke="#000"
        stroke-opacity="0.2"
        stroke-width="2"
      />
    }
    else => {}
  }
}

view HairInFront(look: Look) {
  match look.hair {
    :bald => <path
      d="M40 30 q6 -3 12 -2"
      fill="none"
      stroke="#fff"
      stroke-opacity="0.25"
      stroke-width="2.5"
      stroke-linecap="round"
    />
    :crop | :locs => <path d="M31 44 Q28 22 50 22 T69 44 L65 33 H35Z" fill={black_hair}/>
    :braids | :bun => <path
      d="M30 46 Q28 22 50 22 T70 46 Q64 34 50 30 Q36 34 30 46Z"
      fill={black_hair}
    />
    :bob => <path d="M29 54 Q26 22 50 22 T71 54 Q68 38 60 31 Q46 40 33 39Z" fill={black_hair}/>
    :gele => <Cloth
      d="M29 44 Q28 20 50 20 T71 44 Q62 35 50 31 Q38 35 29 44Z"
      seam="M33 35 Q44 27 62 24 M67 35 Q58 28 50 27"
      look={look}
    />
    :scarf => <Cloth
      d="M30 44 Q26 19 50 19 Q58 19 62 21 L68 9 L73 19 L84 20 L70 29 Q72 36 70 44 Q50 25 30 44Z"
      seam="M33 33 Q48 22 66 26"
      look={look}
    />
    :hijab => <Cloth
      d="M50 19 Q76 19 75 52 Q75 68 80 84 Q50 100 20 84 Q25 68 25 52 Q24 19 50 19Z M50 32 Q34 33 34 49 Q36 68 50 68 T66 49 Q66 33 50 32Z"
      seam="M30 70 Q48 84 70 66 M34 32 Q50 22 66 32"
      look={look}
    />
    :fila => <Cloth
      d="M31 37 L32 20 Q46 10 66 15 Q80 22 79 35 L69 30 V37 Q50 31 31 37Z"
      seam="M39 32 V18 M48 31 V15 M57 31 V15 M69 30 L64 20"
      look={look}
    />
    :kufi => <Cloth
      d="M31 37 L33 18 Q50 12 67 18 L69 37 Q50 31 31 37Z"
      seam="M33 29 l4 -5 4 4 4.5 -5 4.5 4 4.5 -4 4.5 5 4 -4 4 5"
      look={look}
    />
    :cap => <Cloth
      d="M31 37 Q30 19 50 19 Q68 19 69 32 L84 35 Q85 39 79 39 Q52 33 31 37Z"
      seam="M50 19 V33 M52 33 H69"
      look={look}
    />
    :beret => <Cloth
      d="M31 37 Q27 19 50 18 Q74 17 80 35 Q78 41 69 37 Q50 31 31 37Z"
      seam="M32 33 Q50 28 69 34 M40 22 v5"
      look={look}
    />
  }
}

view Cloth(d: Str, seam: Str, look: Look) {
  <path d={d} fill={look.accent} fill-rule="evenodd"/>
  <path d={seam} fill="none" stroke="#000" stroke-opacity="0.22" stroke-width="1.6"/>
}

// The second outline leaves a gap for the mouth.
const jaw = "M32 51 Q33 73 50 73 T68 51 Q64 59 58 57 Q50 55 42 57 Q36 59 32 51Z"
  + " M41 61 a9 5 0 0 0 18 0 a9 3 0 0 0 -18 0Z"

view Adornment(detail: Detail, look: Look) {
  match detail {
    :beard => <path d={jaw} fill-rule="evenodd" fill={black_hair}/>
    :white_beard => <path d={jaw} fill-rule="evenodd" fill="#ddd8d0"/>
    :mustache => <path d="M41 60 Q44 55 50 56.5 Q56 55 59 60 Q50 58 41 60Z" fill={black_hair}/>
    :glasses => <path
      d="M36 43 h12 v8 h-12Z M52 43 h12 v8 h-12Z M48 46 h4"
      fill="#fff"
      fill-opacity="0.15"
      stroke="#e9c46a"
      stroke-width="1.3"
      stroke-linejoin="round"
    />
    :earrings => for x in [30, 70] {
      <circle cx={x} cy="57" r="3.2" fill="none" stroke="#ffd23f" stroke-width="1.8"/>
    }
    :beads => <path
      d="M35 76 Q50 97 65 76"
      fill="none"
      stroke="#f0603c"
      stroke-width="5"
      stroke-dasharray="0.1 5.5"
      stroke-linecap="round"
    />
    :tie => <path d="M47 80 h6 l2 20 h-10Z" fill={look.accent}/>
  }
}

// The whole person, standing with their feet at the origin.
pub view Figure(look: Look, mood: Mood = :calm) {
  <path d="M-13 -52 V-4 M13 -52 V-4" stroke="#2b2730" stroke-width="19"/>
  <path d="M-26 -2 h20 M6 -2 h20" stroke="#120f0e" stroke-width="7" stroke-linecap="round"/>
  <path d="M-32 -96 V-56 M32 -96 V-56" stroke={look.skin} stroke-width="11" stroke-linecap="round"/>
  <path d="M-36 -101 H36 L38 -86 H27 L29 -44 H-29 L-27 -86 H-38Z" fill={look.cloth}/>
  <g transform="translate(-50 -200)"><Bust look={look} mood={mood}/></g>
}
