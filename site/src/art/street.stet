// The picture at the top of the page: the bus at its stop, and whoever has just got off.
import ../rules/days { Sky }
import ../rules/money
import ../rules/reputation
import ../rules/route { Stop }
import ../rules/trip { Seat, Trip }
import ./banknote { Banknote }
import ./city { stop_spacing }
import ./danfo { Danfo, Passenger }
import ./looks
import ./portrait { Figure, Mood }

pub fn mood_of(seat: Seat, stop: Stop) -> Mood {
  if seat.owed() > 0 {
    is_fed_up = reputation.is_out_of_patience(seat, stop) or not seat.is_aboard_at(stop)
    return if is_fed_up { :cross } else { :calm }
  }

  if seat.share is not none and seat.ticket.person.temper.minds_sharing { return :cross }
  if seat.has_paid and seat.share is none { :glad } else { :calm }
}

table call_at(stop: Stop) -> Str {
  :ojota    => "Maryland! Yaba! CMS! Enter with your change!"
  :maryland => "Yaba, Yaba! CMS! I no get change o!"
  :yaba     => "CMS straight! Hold your change!"
  :cms      => "Last bus stop! Everybody come down!"
}

// The view box has what a phone must show. A wider window shows more of the street on each side.
pub view Street(trip: Trip, sky: Sky) {
  live distance = Int(trip.stop) * stop_spacing
  live passengers = trip.aboard()
    .map(seat => Passenger { person: seat.ticket.person, mood: mood_of(seat, trip.stop) })

  <svg
    class="street sky-{sky.name}"
    viewBox="0 0 900 260"
    preserveAspectRatio="xMidYMax meet"
    role="img"
    aria-label="The bus at {trip.stop.label}, with {@passengers.size.with_noun("passenger", "passengers")}"
  >
    <circle class="sun" cx="930" cy="62" r="40"/>
    <g class="sliding" style.transform="translateX({-@distance / 4}px)"><city.Skyline/></g>
    <g class="sliding" style.transform="translateX({-@distance}px)">
      for stop in Stop.all {
        <g transform="translate({Int(stop) * stop_spacing} 0)"><city.Landmark stop={stop}/></g>
      }
      <city.Shops/>
      <path d="M-2000 240 H7000" stroke="#4a4643" stroke-width="44"/>
      <path d="M-2000 216 H7000" stroke="#cdbfa6" stroke-width="12"/>
      <path d="M-2000 224 H7000" stroke="#f4eee0" stroke-width="5" stroke-dasharray="34 34"/>
      for stop in Stop.all {
        <g transform="translate({Int(stop) * stop_spacing} 220)">
          <Roadside trip={trip} stop={stop}/>
        </g>
      }
    </g>
    <g transform="translate(340 252)"><Danfo passengers={@passengers} distance={@distance}/></g>
    if sky == :rain { <Rain/> }
    <g class="call" key={trip.stop}>
      <path d="M404 14 H756 a12 12 0 0 1 12 12 V42 a12 12 0 0 1 -12 12 H748 L746 82 L728 54 H404 a12 12 0 0 1 -12 -12 V26 a12 12 0 0 1 12 -12Z"/>
      <text x="580" y="40" text-anchor="middle">{call_at(trip.stop)}</text>
    </g>
  </svg>
}

view Roadside(trip: Trip, stop: Stop) {
  <path d="M52 0 V-100" stroke="#1b1714" stroke-width="4"/>
  <rect
    x="6"
    y="-122"
    width="92"
    height="28"
    rx="4"
    fill="#ffc20e"
    stroke="#1b1714"
    stroke-width="2.5"
  />
  <text class="stop-sign" x="52" y="-102" text-anchor="middle">{stop.label}</text>
  if not trip.stop.is_before(stop) { <Leavers trip={trip} stop={stop}/> }
}

// Those who share a note stand side by side, under that note.
view Leavers(trip: Trip, stop: Stop) {
  live leavers =
    trip.seats.filter(seat => seat.ticket.to == stop).sorted_by(seat => seat.share?.group else -1)

  for i, seat in @leavers key seat.ticket.person {
    <g
      class="leaver"
      data-person={seat.ticket.person.name}
      transform="translate({leaver_x(i)} 0) scale(0.56)"
    >
      <Figure look={looks.look_of(seat.ticket.person)} mood={mood_of(seat, stop)}/>
      if seat.owed() > 0 {
        <text class="protest" y="-206" text-anchor="middle">"{money.naira(seat.owed())}!"</text>
      }
    </g>
  }
  for group, shared in trip.shared_notes key group {
    first = @leavers.find_where(seat => seat.is_in_group(group)) else continue
    last = first + trip.group(group).size - 1
    <path class="tether" d="M{leaver_x(first)} -38 H{leaver_x(last)}"/>
    <g
      class="shared-note"
      transform="translate({(leaver_x(first) + leaver_x(last)) / 2} -38) rotate(-6) scale(0.42) translate(-60 -31)"
    >
      <Banknote note={shared.note}/>
    </g>
  }
}

fn leaver_x(place: Int) -> Int { 126 + place * 58 }

view Rain() {
  <g class="rain">
    for i in -40..80 {
      <path d="M{i * 28} {(i * 53).floor_mod(60) - 120} l-60 440"/>
    }
  </g>
}
