// The bus's one route, down Ikorodu Road and over the lagoon to Lagos Island.

pub table Stop | label: Str {
  ojota        | "Ojota"
  maryland     | "Maryland"
  yaba         | "Yaba"
  cms          | "CMS"
}

pub const destinations: List<Stop> = [:maryland, :yaba, :cms]

pub fn Stop.next(self) -> Stop? { Stop.all.get(Int(self) + 1) }

pub fn Stop.is_before(self, other: Stop) -> Bool { Int(self) < Int(other) }

pub table fare(from: Stop, to: Stop) -> Int {
  :ojota    | :maryland => 200
  :ojota    | :yaba     => 400
  :ojota    | :cms      => 700
  :maryland | :cms      => 500
  _         | _         => 300
}
