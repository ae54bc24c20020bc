// The bus's one route, down Ikorodu Road and over the lagoon to Lagos Island.

pub table Stop | label: Str {
  ojota        | "Ojota"
  maryland     | "Maryland"
  yaba         | "Yaba"
  cms          | "CMS"
}

pub const destinations: List<Stop> = [:maryland, :yaba, :cms]

pub fn Stop.next(self) -> Stop? { Stop.all.get(Int(self) + 1) }

pub fn Stop.is_before(self, other: Stop) -> Bool { Int(self) < Int(other) }

// The legs to CMS cost more, because of the bridge.
pub table fare(from: Stop, to: Stop) -> Int {
  :ojota    | :cms  => 500
  :maryland | :cms  => 400
  :yaba     | :cms  => 300
  :ojota    | :yaba => 300
  _         | _     => 200
}
