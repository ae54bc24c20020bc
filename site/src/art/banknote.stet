// A naira note, drawn in a box of 120 by 62 units.
import ../rules/money { Note, Wad }

table paper(note: Note) -> Literal {
  :hundred      => "#f3b3a6"
  :two_hundred  => "#a9dcd2"
  :five_hundred => "#cdbbe6"
  :thousand     => "#dcc39a"
}

table ink(note: Note) -> Literal {
  :hundred      => "#8f1d18"
  :two_hundred  => "#0c5550"
  :five_hundred => "#47267c"
  :thousand     => "#523312"
}

pub view Banknote(note: Note) {
  <rect width="120" height="62" rx="3" fill={paper(note)} stroke={ink(note)} stroke-opacity="0.6"/>
  <g fill="none" stroke={ink(note)} stroke-opacity="0.3">
    <rect x="4" y="4" width="112" height="54" rx="2"/>
    <path d="M42 12 q6 -6 12 0 t12 0 t12 0 t12 0 t12 0 t10 0 M42 51 q6 6 12 0 t12 0 t12 0 t12 0 t12 0 t10 0"/>
    <ellipse cx="22" cy="31" rx="14" ry="20"/>
  </g>
  <path
    d="M11 44 q2 -8 8 -9 a7 8 0 0 1 -4 -8 v-10 h14 v10 a7 8 0 0 1 -4 8 q6 1 8 9 q-11 13 -22 0Z"
    fill={ink(note)}
    opacity="0.5"
  />
  <text class="denomination" x="77" y="41" text-anchor="middle" fill={ink(note)}>
    "{note.value}"
  </text>
}

// Small pictures of each note in a wad, side by side.
pub view Notes(wad: Wad) {
  <span
    class="notes"
    role="img"
    aria-label={wad.notes().map(note => money.naira(note.value)).join(" and ")}
  >
    for i, note in wad.notes() key i {
      <svg viewBox="0 0 120 62"><Banknote note={note}/></svg>
    }
  </span>
}
