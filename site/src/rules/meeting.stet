// What ten minutes of looking for change does to two people. There's no luck in it. It follows from
// their needs, their temperaments and where their earlier meetings left them.
import ./cast { Need, Temper, Trade }

pub type Tone = neutral | friendship | work | love | trouble

// Where two people stand with each other. A stage is lasting if no later meeting can undo it.
pub table Stage | label: Str         | tone: Tone  | is_lasting: Bool {
  strangers     | "Strangers"        | :neutral    | false
  nodding       | "On nodding terms" | :neutral    | false
  friendly      | "Friendly"         | :friendship | false
  friends       | "Friends"          | :friendship | true
  on_trial      | "Job trial"        | :work       | false
  hired         | "Hired"            | :work       | true
  smitten       | "Smitten"          | :love       | false
  courting      | "Courting"         | :love       | false
  engaged       | "Engaged"          | :love       | true
  quarrel       | "Quarrel"          | :trouble    | false
  feud          | "Feud"             | :trouble    | false
  truce         | "Truce"            | :neutral    | false
}

// Whether two people at this stage have promised each other what only one person can be given.
pub fn Stage.is_commitment(self) -> Bool { self is :hired | :courting | :engaged }

// Whether a clash makes any difference at this stage. It makes none once two are on speaking terms.
pub fn Stage.is_open_to_clash(self) -> Bool {
  claim every hope: Prospect {
    if not result {
      next_stage(self, :clash, hope) == next_stage(self, :calmed, hope)
    }
  }

  claim result == (next_stage(self, :clash, :nothing).tone == :trouble)

  self is :strangers | :quarrel | :feud
}

// The other claims go by these columns and by `is_commitment`, so this names the stages they mean.
pub proof fn what_the_stages_mean(stage: Stage) {
  claim (stage.tone == :work) == (stage is :on_trial | :hired)
  claim (stage.tone == :love) == (stage is :smitten | :courting | :engaged)
  claim (stage.tone == :trouble) == (stage is :quarrel | :feud)
  claim stage.is_lasting == (stage is :friends | :hired | :engaged)
  claim stage.is_commitment() == (stage is :hired | :courting | :engaged)
}

// What two people could be to each other, going by their needs.
pub type Prospect = job | romance | nothing

pub fn prospect(a: Need, b: Need) -> Prospect {
  claim (result == :job) == any trade: Trade {
    (a == :work(trade) and b == :worker(trade)) or (b == :work(trade) and a == :worker(trade))
  }

  claim (result == :romance) == ((a == :husband and b == :wife) or (a == :wife and b == :husband))

  match (a, b) {
    (:work(offered), :worker(wanted)) | (:worker(wanted), :work(offered)) if offered == wanted =>
      :job
    (:husband, :wife) | (:wife, :husband) => :romance
    else => :nothing
  }
}

// How two temperaments get on. A clash is `calmed` when a gentle third person shares the note.
pub type Chemistry = easy | awkward | clash | calmed

pub table chemistry(a: Temper, b: Temper) -> Chemistry {
  :proud or :fiery | :proud or :fiery => :clash
  :fiery           | :shy             => :clash
  :shy             | :fiery           => :clash
  :proud           | :chatty          => :clash
  :chatty          | :proud           => :clash
  :shy or :proud   | :shy or :proud   => :awkward
  _                | _                => :easy
}

claim every a: Temper {
  every b: Temper { chemistry(a, b) == chemistry(b, a) }
}

claim every other: Temper { chemistry(:gentle, other) == :easy }

// What the help says of each temperament, in words/people.stet.
pub proof fn tempers_get_on_as_described(a: Temper, b: Temper) {
  claim (chemistry(:proud, b) == :clash) == (b is :proud | :fiery | :chatty)
  claim (chemistry(:fiery, b) == :clash) == (b is :fiery | :proud | :shy)
  claim (chemistry(:shy, b) == :clash) == (b == :fiery)
  claim (chemistry(:chatty, b) == :clash) == (b == :proud)
  claim (chemistry(a, b) == :awkward)
    == ((a == :shy and b is :shy | :proud) or (b == :shy and a is :shy | :proud))
  claim chemistry(a, b) != :calmed
}

pub table next_stage(stage: Stage, mood: Chemistry, hope: Prospect) -> Stage {
  // Temperaments decide how a first meeting goes.
  :strangers                       | :clash   | _        => :quarrel
  :strangers                       | :awkward | _        => :nodding

  // A quarrel hardens, unless someone keeps the peace or the two of them need each other.
  :quarrel                         | :clash   | :nothing => :feud
  :feud                            | :clash   | _        => :feud
  :quarrel or :feud                | _        | _        => :truce

  // Once they're talking, their needs decide where it leads.
  :strangers or :nodding or :truce | _        | :job     => :on_trial
  :strangers or :nodding or :truce | _        | :romance => :smitten
  :strangers or :nodding or :truce | _        | :nothing => :friendly
  :on_trial                        | _        | :job     => :hired
  :smitten                         | _        | :romance => :courting
  :courting                        | _        | _        => :engaged
  :hired                           | _        | _        => :hired
  :engaged                         | _        | _        => :engaged
  _                                | _        | _        => :friends
}

// These say what must never happen, whatever the rows above are changed to.
pub proof fn meetings_make_sense(stage: Stage, mood: Chemistry, hope: Prospect) {
  claim if stage.is_lasting { next_stage(stage, mood, hope) == stage }
  claim if stage == :strangers { not next_stage(stage, mood, hope).is_lasting }
  claim if mood != :clash { next_stage(stage, mood, hope).tone != :trouble }
  claim if next_stage(stage, mood, hope) == :feud { stage.tone == :trouble }
}

// The help says that between people who get on, a job or a friendship takes two meetings, and an
// engagement three.
pub proof fn good_things_take_as_long_as_described(mood: Chemistry) {
  require mood is :easy | :calmed

  claim next_stage(:strangers, mood, :job) == :on_trial
  claim next_stage(:on_trial, mood, :job) == :hired
  claim next_stage(:strangers, mood, :nothing) == :friendly
  claim next_stage(:friendly, mood, :nothing) == :friends
  claim next_stage(:strangers, mood, :romance) == :smitten
  claim next_stage(:smitten, mood, :romance) == :courting
  claim next_stage(:courting, mood, :romance) == :engaged
}

// It says that a clash starts a quarrel, and a second makes it a feud, unless the two need each
// other. Someone gentle keeps the peace, and the shy are slow to warm.
pub proof fn trouble_goes_as_described(stage: Stage, hope: Prospect) {
  claim next_stage(:strangers, :clash, hope) == :quarrel
  claim next_stage(:quarrel, :clash, hope) == (if hope == :nothing { :feud } else { :truce })
  claim next_stage(:feud, :clash, hope) == :feud
  claim if stage.tone == :trouble { next_stage(stage, :calmed, hope) == :truce }
  claim next_stage(:strangers, :awkward, hope) == :nodding
}

// Once two people are on speaking terms, their temperaments no longer hold them back.
pub proof fn the_ice_is_broken_once(stage: Stage, mood: Chemistry, hope: Prospect) {
  claim if stage is :nodding | :truce {
    next_stage(stage, mood, hope) == next_stage(:strangers, :easy, hope)
  }

  claim if stage != :strangers and stage.tone != :trouble {
    next_stage(stage, mood, hope) == next_stage(stage, :easy, hope)
  }
}
