// The short facts that go with a regular's name. Each has its words once, to be drawn or read
// aloud.
import ../rules/cast { Person, Temper }
import ../rules/chronicle { Story }
import ../rules/meeting { Stage, Tone }
import ../rules/progress
import ../words/people

type Style = temper(Temper) | wish(is_granted: Bool) | sent_for | tie(Tone)

// `spoken` is only for a fact whose text wouldn't read well aloud.
pub type Fact { style: Style, pub readonly text: Text, spoken: Text? = none }

pub fn temperament(temper: Temper) -> Fact { Fact { style: :temper(temper), text: temper.label } }

// What someone is looking for, or who they found.
pub fn wish(person: Person, heard: [Story]) -> Fact {
  match progress.wish_granted_by(heard, person) {
    some(other) => Fact { style: :wish(true), text: people.wish_granted(person.need, other) }
    none => Fact { style: :wish(false), text: people.wish(person.need) }
  }
}

pub fn sent_for_by(sender: Person) -> Fact {
  Fact { style: :sent_for, text: "Sent for by {sender.label}" }
}

pub fn tie(stage: Stage, other: Person) -> Fact {
  Fact {
    style: :tie(stage.tone),
    text: "{stage.label} · {other.label}",
    spoken: "{stage.label} with {other.label}",
  }
}

pub fn read_aloud(facts: [Fact]) -> Text {
  facts.map(fact => fact.spoken else fact.text).join(". ")
}

pub view FactTag(fact: Fact) {
  match fact.style {
    :temper(temper) => <span class="temper temper-{temper.name}" data-tip={people.nature(temper)}>
      {fact.text}
    </span>
    :wish(is_granted) => <span class="wish" class.is-granted={is_granted}>{fact.text}</span>
    :sent_for => <span class="sent-for">{fact.text}</span>
    :tie(tone) => <span class="tie tone-{tone.name}">{fact.text}</span>
  }
}

pub view TemperTag(temper: Temper) { <FactTag fact={temperament(temper)}/> }

pub view Wish(person: Person, heard: [Story]) { <FactTag fact={wish(person, heard)}/> }
