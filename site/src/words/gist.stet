// What a returning rider says came of their ten minutes. In these lines, @ stands for the other
// person.
import ../rules/cast { Person, Temper }
import ../rules/chronicle { Story }
import ../rules/meeting { Stage }
import ../rules/ties { Pair }
import ./people

pub fn quote(story: Story, teller: Person) -> Text {
  other = story.couple.other(teller)
  lines = in_character(story.after, teller.temper)
  line = if story.after == story.before {
    no_news(story.after)
  } else if story.before == :smitten and story.after == :friends {
    "@ and I had a long talk. Somebody's heart has gone elsewhere, so we'll be friends."
  } else {
    own_words(teller, story.after) else lines[(Int(teller) + Int(other)) % lines.size]
  }

  line.replace("@", other.label)
}

// Work and love are told in each person's own words.
table own_words(teller: Person, stage: Stage) -> Str? {
  :tunde      | :on_trial => "I split the note in my head before @ found his calculator. He says I should come and look at his books."
  :tunde      | :hired    => "Three years of applications, and it was your lack of change that did it. I resume with @ on Monday."
  :chief      | :on_trial => "That @ noticed the seller had cheated us of ₦20. I have given him one ledger, to test him."
  :chief      | :hired    => "@ has found two containers of shock absorbers that I did not know I owned. He has a desk now. With a fan."
  :blessing   | :on_trial => "I just told @ that her sleeve was not sitting well. Now she has given me six yards of lace to prove myself!"
  :blessing   | :hired    => "Conductor! @ gave me the machine by the window! Bring that your shirt, let me mend it for free."
  :alhaja     | :on_trial => "That @ insulted my sleeve to my face. And she was right! Let me see what she does with six yards."
  :alhaja     | :hired    => "Forty outfits for one wedding, and @ finished before I could shout. She's not going anywhere."
  :musa       | :on_trial => "I mentioned a back way to the High Court. @ says I should show her, with her own car."
  :musa       | :hired    => "I have the keys to @'s car now. I'll still take your bus when it's at the mechanic."
  :funke      | :on_trial => "@ claims he can reach the High Court in forty minutes. I have asked him to produce evidence."
  :funke      | :hired    => "Thirty-eight minutes, and he never once used the horn. I have put @ on a proper contract."
  :ekaette    | :on_trial => "I told @ her stew has no sense. She said come and cook it yourself. So I'm going!"
  :ekaette    | :hired    => "My afang finished by noon, and @ shouted that I should have cooked more. I have work, my brother!"
  :mama_ejima | :on_trial => "That @ has a mouth like pepper. I've given her one pot. We'll see if her hand is the same."
  :mama_ejima | :hired    => "The queue reaches the gutter since @ came. We fight every day. I've never been happier."
  :ngozi      | :smitten  => "We found change in two minutes. I don't know why @ and I were still standing there at twenty."
  :ngozi      | :courting => "@ waited outside the hospital until my night shift ended. With breakfast. I have allowed it to continue."
  :ngozi      | :engaged  => "Look at my hand. No, look well. @'s people are coming to see my people."
  :zainab     | :smitten  => "Conductor, does @ take this bus every day? I'm only asking."
  :zainab     | :courting => "@ has come to my pharmacy four times for one headache. I've told my sister."
  :zainab     | :engaged  => "I said yes to @. We never spent our half of that change, you know. It's in a frame."
  :femi       | :smitten  => "Guy! I've written three songs since you gave me and @ that note. Three!"
  :femi       | :courting => "@ came to hear me play, and stayed until they stacked the chairs. E don serious o."
  :femi       | :engaged  => "@ said yes! You're sitting at the high table, and we're spraying you with nothing but ₦100s."
  :ibrahim    | :smitten  => "@'s phone had a cracked screen. I said I could fix it. I may fix it slowly."
  :ibrahim    | :courting => "There's nothing left to repair on that phone, and @ still comes by the stall."
  :ibrahim    | :engaged  => "I practiced for a week, and forgot all of it. @ said yes anyway."
  _           | _         => none
}

// The rest is told as the teller's temperament would tell it.
table in_character(stage: Stage, temper: Temper) -> List<Text> {
  :nodding  | :proud  => ["@ and I concluded the transaction. There was no call for conversation. Pleasant enough.", "I observed @ for ten minutes, and found nothing to object to. We did not speak.", "@ said good morning. I said it was. That was the whole of it."]
  :nodding  | _       => ["I thought of something to say to @ about an hour afterward. Maybe next time.", "@ and I looked at the ground a lot. It was a comfortable sort of ground.", "We both said sorry at the same time, @ and I. Then the change came."]

  :friendly | :gentle => ["@ and I shared groundnuts while we waited. There's a good heart in there.", "I let @ keep the cleaner notes, and heard a whole life story in return.", "Four sellers turned us away, and by the fourth @ and I were laughing too much to ask."]
  :friendly | :chatty => ["Do you know that @ and I know the same people? We talked until the seller drove us away.", "I told @ everything. My landlord, my ex, everything. What a listener!", "@ and I have the same opinion of your driver. It brought us very close."]
  :friendly | :shy    => ["@ asked how I was, and then waited for the answer. That was nice.", "I made a small joke, and @ heard it. Nobody ever hears them.", "@ walked me to my junction afterward. It was out of the way."]
  :friendly | :proud  => ["@ is a sensible person. I don't say that about many on this bus.", "@ counted the change twice, as I would have. One notices these things.", "I permitted @ to buy me a malt. It was not unpleasant."]
  :friendly | :fiery  => ["I was ready to fight somebody, and @ made me laugh. It was very annoying.", "The seller tried to charge us for change! @ held my bag while I dealt with it.", "@ says that I have a good heart under the noise. What noise?"]

  :friends  | :gentle => ["@ came to eat with me, and stayed until the light went. We're family now.", "I had a small fever, and who came with pepper soup? @."]
  :friends  | :chatty => ["@ and I talk every night. My airtime is finished, and it's your fault!", "@ and I have bought matching cloth for Saturday. You'll see us from the bridge."]
  :friends  | :shy    => ["@ saves me a seat now. Lagos feels a little smaller.", "@ rang me yesterday, for no reason. I had to sit down."]
  :friends  | :proud  => ["I have given @ my other number. The one that I answer.", "@ has been to my house, and was given the good glass."]
  :friends  | :fiery  => ["Anybody who troubles @ will meet me first. Tell them!", "I argued with @ until midnight, and we're doing it again on Friday. That's my person!"]

  :quarrel  | :chatty => ["I only asked @ a few questions. Fifteen at most. And I was told to lower my voice!", "@ called me a radio. A radio! In front of the whole of the bus stop."]
  :quarrel  | :shy    => ["@ raised a voice at me in front of the whole street. I left without counting my part.", "@ said that I was standing there like a pole. I thought of a reply in the night."]
  :quarrel  | :proud  => ["@ insisted on holding the note. As if I would run away with it. Me!", "I asked @, do you know who I am? And do you know what the answer was? No!"]
  :quarrel  | _       => ["@ tried to give me the torn one! People came out of their shops to separate us.", "Ten minutes with @! I had taken off my watch by the time that the traffic warden came."]

  :feud     | :chatty => ["I have told everybody from here to Ikorodu about @. I'm not finished, either."]
  :feud     | :shy    => ["I cross the expressway now, so as not to pass @. Please don't do that again."]
  :feud     | :proud  => ["You will not mention @ to me again. My family has been informed."]
  :feud     | _       => ["You joined me with @ AGAIN? This matter will reach our grandchildren!"]

  :truce    | :chatty => ["@ and I have settled it. I did most of the talking, but it's settled."]
  :truce    | :shy    => ["@ said sorry. Quietly, but I heard it."]
  :truce    | :proud  => ["@ and I have agreed that it was all the conductor's fault. It's a start."]
  // This is the truce of the gentle and the fiery. No other stage comes this far, since work and
  // love have their own words, and no meeting leaves two people strangers.
  _         | _       => ["I've forgiven @. Small. We even shook hands."]
}

table no_news(stage: Stage) -> Str {
  :feud    => "Ten minutes with @, and not one word. The seller had to pass messages."
  :hired   => "I see @ at work all day, and still you join us. We talked shop."
  :engaged => "You needn't join me with @ any more, you know. But thank you for the walk."
  else     => "@ and I didn't even look for change. We bought snacks and sat down."
}

// Says which needs, temperaments or earlier meetings led to this. If it looks ahead, it may add
// what a later meeting would bring.
pub fn reason(story: Story, looks_ahead: Bool = true) -> Text {
  if third_party_cause(story) is some(cause) { return cause }

  cause = usual_cause(story)
  if looks_ahead and next_meeting(story.after) is some(hope) { "{cause} {hope}" } else { cause }
}

// Where a third person decided how it went, the reason says that and no more.
fn third_party_cause(story: Story) -> Text? {
  if story.chemistry == :calmed
      and story.before.is_open_to_clash()
      and ties.peacemaker(story.group) is some(keeper) {
    return "{tempers(story.couple)} would have clashed, but {keeper.label} kept the peace."
  }

  if story.after is :friendly | :friends and story.couple.prospect() == :romance {
    return "It might have been love, but one of them is spoken for."
  }

  none
}

fn usual_cause(story: Story) -> Text {
  match story.after {
    :quarrel => "{tempers(story.couple)} clash, and nobody gentle was there."
    :feud => "They had fallen out before, and nobody gentle was there."
    :nodding => "{tempers(story.couple)} are slow to talk."
    :truce => "They had quarreled, but each has what the other is looking for."
    :friendly => "They got talking."
    :on_trial => "One needs work and the other a worker."
    :smitten => "They're both looking for love."
    :courting => "They both hope to marry, were smitten already, and neither was spoken for."
    :hired if story.before == :hired =>
      "They already work together, so there was nothing to settle."
    :engaged if story.before == :engaged => "They're already engaged, so there was nothing to ask."
    :friends if story.before == :friends => "They're already friends, and that's for good."
    :hired => reason_for_job(story.couple)
    :engaged =>
      "They both hoped to marry, and were courting already. This meeting brought the ring."
    else => reason_for_friendship(story.couple)
  }
}

table next_meeting(stage: Stage) -> Str? {
  :nodding  => "Next time will be easier."
  :friendly => "One more meeting would make them friends."
  :on_trial => "One more meeting would settle it."
  :smitten  => "Another meeting could make it serious."
  :courting => "One more meeting might bring a ring."
  else      => none
}

fn tempers(couple: Pair) -> Text {
  (first, second) = (couple.first.temper, couple.second.temper)
  if first == second { "Two {first.name} people" } else { "{first.label} and {second.name}" }
}

fn reason_for_job(couple: Pair) -> Text {
  (worker, employer, trade) = match (couple.first.need, couple.second.need) {
    (:work(trade), _) => (couple.first, couple.second, trade)
    (_, :work(trade)) => (couple.second, couple.first, trade)
    else => panic("nobody is hired who wasn't looking for work")
  }

  "{employer.label} needed a {people.worker_in(trade)}, and {worker.label} needed the work. The trial went well."
}

fn reason_for_friendship(couple: Pair) -> Text {
  lonely = [couple.first, couple.second].filter(person => person.need == :company)
  why = if lonely.is_empty() {
    "There was no job or romance in it, but"
  } else {
    "{people.names(lonely)} wanted company, and"
  }

  "{why} they had got talking before. This meeting made it last."
}
