// How each of the regulars is dressed and drawn.
import ../rules/cast { Person }

pub type Hair =
  | crop
  | bald
  | locs
  | braids
  | bob
  | bun
  | gele
  | scarf
  | hijab
  | fila
  | kufi
  | cap
  | beret

pub type Detail = glasses | beard | mustache | white_beard | earrings | beads | tie

// `accent` colors the headwear, if there is any, and the trim on the clothes.
pub data Look { skin: Literal, cloth: Literal, accent: Literal, hair: Hair, details: List<Detail> }

const deep: Literal = "#5a3623"
const rich: Literal = "#70452b"
const warm: Literal = "#8a5634"
const light: Literal = "#a2683f"

fn look(
  skin: Literal,
  cloth: Literal,
  accent: Literal,
  hair: Hair,
  take details: List<Detail>,
) -> Look {
  Look { skin, cloth, accent, hair, details }
}

pub table look_of(person: Person) -> Look {
  :tunde      => look(rich, "#dfeaf5", "#27508f", :crop, [:glasses, :tie])
  :chief      => look(warm, "#26232b", "#c62f25", :kufi, [:mustache, :beads])
  :ngozi      => look(light, "#3c93b8", "#ffffff", :bob, [:earrings])
  :pa_coker   => look(deep, "#e9dfc6", "#7a5aa6", :fila, [:white_beard, :glasses])
  :blessing   => look(warm, "#ef7d23", "#17806d", :braids, [:earrings])
  :alhaja     => look(rich, "#7b2f8e", "#e6b422", :gele, [:earrings, :beads])
  :femi       => look(warm, "#1d9a62", "#ffd23f", :locs, [:beard])
  :terna      => look(deep, "#f4f1e6", "#4f7a36", :cap, [])
  :musa       => look(rich, "#8fb8d8", "#f3ead2", :kufi, [:beard])
  :funke      => look(warm, "#1c1c22", "#ffffff", :bun, [:glasses, :tie])
  :zainab     => look(light, "#d9648c", "#d9648c", :hijab, [])
  :sergeant   => look(deep, "#6b6a3a", "#27452c", :beret, [:mustache])
  :ekaette    => look(light, "#f2c230", "#d2382b", :scarf, [:earrings])
  :mama_ejima => look(deep, "#c9432b", "#1f8a9c", :gele, [:earrings])
  :ibrahim    => look(warm, "#37477f", "#c9d3f5", :bald, [:beard])
  :sister_joy => look(rich, "#fbf8f0", "#3d62b8", :scarf, [:glasses])
}

pub const conductor = look(rich, "#f7f3e8", "#d2382b", :cap, [])
pub const driver = look(deep, "#2d6a8e", "#f7f3e8", :bald, [:mustache])
