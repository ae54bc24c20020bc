// How the fortnight is going, as far as the player has heard.
import ./cast { Need, Person }
import ./chronicle { Story }
import ./game { Game }
import ./meeting { Stage }
import ./ties { Pair }

// The latest story about each pair that has one.
pub fn latest(heard: [Story]) -> List<Story> {
  Map.of(heard, story => (story.couple, story)).values()
}

pub fn stage_of(heard: [Story], couple: Pair) -> Stage {
  heard.last_where(story => story.couple == couple)?.after else :strangers
}

pub table goal(need: Need) -> Stage {
  :work(_) or :worker(_) => :hired
  :husband or :wife      => :engaged
  :company               => :friends
}

// Whether this story leaves this person with what they were looking for.
pub fn fulfills(story: Story, person: Person) -> Bool {
  claim result
    == (story.couple.has(person) and match story.after {
      :hired => person.need is :work(_) | :worker(_)
      :engaged => person.need is :husband | :wife
      :friends => person.need == :company
      else => false
    })

  story.couple.has(person) and story.after == goal(person.need)
}

// Who gave this person what they were looking for, if anyone has.
pub fn wish_granted_by(heard: [Story], person: Person) -> Person? {
  story = try heard.first_where(it => fulfills(it, person))
  story.couple.other(person)
}

pub fn is_wish_granted(heard: [Story], person: Person) -> Bool {
  heard.any(story => fulfills(story, person))
}

// A story that has just been heard, and those whose wish it's the first word of.
pub data News { story: Story, granted: List<Person> }

// Lists what has been heard since `before`. Stories that grant a wish come first.
pub fn news_since(before: [Story], heard: [Story]) -> List<News> {
  claim every later in 1..result.size {
    result[later].granted.is_empty() or not result[later - 1].granted.is_empty()
  }

  fresh = heard.filter(story => not before.has(story))
  wishing = Person.all.filter(person => not is_wish_granted(before, person))
  fresh
    .map(story => News {
      story,
      granted: wishing.filter(person => fresh.first_where(it => fulfills(it, person)) == story),
    })
    .sorted_by(news => news.granted.is_empty())
}

pub data Tally {
  wishes: Int,
  jobs: Int,
  engagements: Int,
  friendships: Int,
  feuds: Int,
  owed: Int,
  good_name: Int,
}

pub fn tally(game: Game) -> Tally {
  heard = game.heard()
  stages = latest(heard).map(story => story.after)
  Tally {
    wishes: Person.all.count(person => is_wish_granted(heard, person)),
    jobs: stages.count(stage => stage == :hired),
    engagements: stages.count(stage => stage == :engaged),
    friendships: stages.count(stage => stage == :friends),
    feuds: stages.count(stage => stage == :feud),
    owed: Person.all.sum(person => game.owed_to(person)),
    good_name: game.good_name(),
  }
}
