// The sixteen regulars on the route, with what each of them needs and what they're like.
import json { Json }

pub type Trade = accounts | sewing | driving | cooking

pub type Need = work(Trade) | worker(Trade) | husband | wife | company

// A temperament's patience is how many stops it will ride without its change before it complains.
pub table Temper | label: Str | patience: Int | minds_sharing: Bool {
  gentle         | "Gentle"   | 2             | false
  chatty         | "Chatty"   | 1             | false
  shy            | "Shy"      | 2             | false
  proud          | "Proud"    | 0             | true
  fiery          | "Fiery"    | 0             | true
}

pub table Person | label: Str        | temper: Temper | need: Need {
  tunde          | "Tunde"           | :shy           | :work(:accounts)
  chief          | "Chief Okafor"    | :proud         | :worker(:accounts)
  ngozi          | "Ngozi"           | :proud         | :husband
  pa_coker       | "Pa Coker"        | :gentle        | :company
  blessing       | "Blessing"        | :chatty        | :work(:sewing)
  alhaja         | "Alhaja Risi"     | :fiery         | :worker(:sewing)
  femi           | "Femi"            | :chatty        | :wife
  terna          | "Terna"           | :shy           | :company
  musa           | "Musa"            | :gentle        | :work(:driving)
  funke          | "Barrister Funke" | :proud         | :worker(:driving)
  zainab         | "Zainab"          | :shy           | :husband
  sergeant       | "Sergeant Bassey" | :fiery         | :company
  ekaette        | "Ekaette"         | :fiery         | :work(:cooking)
  mama_ejima     | "Mama Ejima"      | :fiery         | :worker(:cooking)
  ibrahim        | "Ibrahim"         | :shy           | :wife
  sister_joy     | "Sister Joy"      | :gentle        | :company
}

pub Person is Json

// How many times this person is listed.
pub spec fn times(people: [Person], person: Person) -> Int {
  people.count(other => other == person)
}
