// Who the regulars are when they're not on the bus.
import ../rules/cast { Person }

pub table biography(person: Person) -> Str {
  :tunde      => "Top of his class in accounting, three years ago. Carries his CV in a nylon bag, in case of rain."
  :chief      => "Sells spare parts from four shops, and keeps the accounts of all four in his head. It's going badly."
  :ngozi      => "A ward sister on nights. Her mother rings every Sunday to list who else has married."
  :pa_coker   => "Forty years on the railway. Since his wife died, he rides the bus mostly for the conversation."
  :blessing   => "Has finished her apprenticeship, and has no machine. Has an opinion on everything you're wearing."
  :alhaja     => "Has dressed half the weddings in Lagos. Her last three tailors left in tears."
  :femi       => "Plays keyboard in church on Sunday, and everywhere else on Saturday. Falls in love monthly."
  :terna      => "Posted from Benue for his year of youth service. Twenty million people here, and he knows none of them."
  :musa       => "Drove for a bank until the branch closed. Knows every back road, and winces at your driver."
  :funke      => "Has never lost a case or kept a driver. She's on this bus under protest."
  :zainab     => "A pharmacist who reads novels under the counter. She looks at the last page first."
  :sergeant   => "Retired from the army, but not from giving orders. Owns a draughts board and has nobody to beat."
  :ekaette    => "The best cook to come out of Uyo, as she told her last employer, loudly, on her last day."
  :mama_ejima => "Runs a roadside kitchen with twins underfoot. Needs two more hands, and trusts nobody's."
  :ibrahim    => "Mends phones at a stall the size of a wardrobe. Can fix anything but a silence."
  :sister_joy => "Leads the choir, and listens to everybody's troubles. Nobody has thought to ask about hers."
}

// How things stand on the last Sunday, for those whose wish was granted.
pub table happy_ending(person: Person) -> Str {
  :tunde      => "He carries his lunch in the nylon bag now."
  :chief      => "It turns out that he has five shops."
  :ngozi      => "Her mother rang on Sunday, and had nothing to say."
  :pa_coker   => "He has begun to miss the bus, because of visitors."
  :blessing   => "She has sewn your face onto a cushion."
  :alhaja     => "She was seen, once, saying well done."
  :femi       => "All his songs are about one person now."
  :terna      => "He has asked to stay on in Lagos."
  :musa       => "He hoots twice whenever he passes your bus."
  :funke      => "She's early for everything, and unbearable about it."
  :zainab     => "She's reading this one in the right order."
  :sergeant   => "He lost at draughts on Saturday, and was delighted."
  :ekaette    => "Her name is on the signboard, in smaller letters."
  :mama_ejima => "She sat down on Thursday, for the first time in years."
  :ibrahim    => "He has been heard to speak in whole paragraphs."
  :sister_joy => "Somebody asked how she was. It took two hours."
}

pub table open_ending(person: Person) -> Str {
  :tunde      => "He has printed twenty more copies of his CV."
  :chief      => "The tax office has written again."
  :ngozi      => "She has taken Sunday shifts, to miss her mother's call."
  :pa_coker   => "He'll be at Ojota on Monday, with nowhere to go."
  :blessing   => "She's hemming trousers by hand, under the bridge."
  :alhaja     => "A bride's mother is threatening her."
  :femi       => "His new song is eleven minutes long, and very sad."
  :terna      => "He's counting the weeks until he can go home."
  :musa       => "He still polishes his driving shoes."
  :funke      => "She's drafting a suit against your bus."
  :zainab     => "She has started another novel."
  :sergeant   => "He plays both sides of the board, and suspects cheating."
  :ekaette    => "Her neighbors are eating far better than they deserve."
  :mama_ejima => "She has tried the twins on the onions."
  :ibrahim    => "He has a sentence ready, for when he needs it."
  :sister_joy => "She says that she's fine, thank you."
}
