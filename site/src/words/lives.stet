// Who the regulars are when they're not on the bus.
import ../rules/cast { Person }

pub table biography(person: Person) -> Str {
  :tunde      => "Top of his class in accounting, three years ago. Carries his CV in a nylon bag, in case of rain."
  :chief      => "Sells spare parts from four shops, and keeps the accounts of all four in his head. It's going badly."
  :ngozi      => "A ward sister on nights. Her mother rings every Sunday to list who else has married."
  :pa_coker   => "Forty years on the railway. Since his wife died, he rides the bus mostly for the conversation."
  :blessing   => "Has finished her apprenticeship, and has no machine. Has an opinion on everything you're wearing."
  :alhaja     => "Has dressed half the weddings in Lagos. Her last three tailors left in tears."
  :femi       => "Plays keyboard in church on Sunday, and everywhere else on Saturday. Falls in love monthly."
  :terna      => "Posted from Benue for his year of youth service. Twenty million people here, and he knows none of them."
  :musa       => "Drove for a bank until the branch closed. Knows every back road, and winces at your driver."
  :funke      => "Has never lost a case or kept a driver. She's on this bus under protest."
  :zainab     => "A pharmacist who reads novels under the counter. She looks at the last page first."
  :sergeant   => "Retired from the army, but not from giving orders. Owns a draughts board and has nobody to beat."
  :ekaette    => "The best cook to come out of Uyo, as she told her last employer, loudly, on her last day."
  :mama_ejima => "Runs a roadside kitchen with twins underfoot. Needs two more hands, and trusts nobody's."
  :ibrahim    => "Mends phones at a stall the size of a wardrobe. Can fix anything but a silence."
  :sister_joy => "Leads the choir, and listens to everybody's troubles. Nobody has thought to ask about hers."
}
