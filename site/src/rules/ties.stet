// Where every pair of regulars stands, and how a shared note changes that.
import ./cast { Person, times }
import ./meeting { Chemistry, Prospect, Stage }

// Two different people, in the cast's order, so that there's just one way to write each pair.
pub data Pair { first: Person, second: Person } where Int(first) < Int(second)

pub fn pair(a: Person, b: Person) -> Pair {
  require a != b
  claim result.has(a) and result.has(b)

  if Int(a) < Int(b) { Pair { first: a, second: b } } else { Pair { first: b, second: a } }
}

// Lists every pair among these people. The order in which they were given makes no difference.
pub fn pairs_among(people: [Person]) -> List<Pair> {
  claim every couple: Pair {
    result.count(other => other == couple) == (if couple.is_among(people) { 1 } else { 0 })
  }

  present = Person.all.filter(person => people.has(person))
  prove every person: Person { times(Person.all, person) == 1 }
  prove every person: Person {
    times(present, person) == (if people.has(person) { 1 } else { 0 })
  }

  var couples = List<Pair>()
  for i, first in present {
    for j, second in present {
      invariant every it: Pair {
        couples.count(other => other == it)
          == (if people.has(it.second) { times(present[..i], it.first) } else { 0 })
            + (if it.first == first { times(present[..j], it.second) } else { 0 })
      }

      if Int(first) < Int(second) { couples.push(Pair { first, second }) }
    }
  }

  couples
}

pub fn Pair.has(self, person: Person) -> Bool { @first == person or @second == person }

pub spec fn Pair.is_among(self, people: [Person]) -> Bool {
  people.has(@first) and people.has(@second)
}

pub fn Pair.overlaps(self, other: Pair) -> Bool {
  claim result == any person: Person { @has(person) and other.has(person) }

  @has(other.first) or @has(other.second)
}

pub fn Pair.other(self, person: Person) -> Person {
  if person == @first { @second } else { @first }
}

pub fn Pair.prospect(self) -> Prospect { meeting.prospect(@first.need, @second.need) }

// How the two get on when they're part of this group.
pub fn Pair.chemistry_in(self, group: [Person]) -> Chemistry {
  spec as_two = meeting.chemistry(@first.temper, @second.temper)
  spec has_gentle = any person in group { person.temper == :gentle }
  claim result == (if as_two == :clash and has_gentle { :calmed } else { as_two })

  alone = meeting.chemistry(@first.temper, @second.temper)
  if alone == :clash and peacemaker(group) is not none { :calmed } else { alone }
}

// Whether the two would clash at this stage, with nobody there to keep the peace.
pub fn Pair.would_fight(self, stage: Stage) -> Bool {
  meeting.chemistry(@first.temper, @second.temper) == :clash and stage.is_open_to_clash()
}

pub fn peacemaker(group: [Person]) -> Person? {
  claim if result is some(keeper) {
    keeper.temper == :gentle and group.has(keeper)
  } else {
    every person in group { person.temper != :gentle }
  }

  Person.all.first_where(person => person.temper == :gentle and group.has(person))
}

pub type Ties { stages: Map<Pair, Stage> = Map() }
  // Work and romance only ever come between people who were looking for them in each other.
  claim every couple, stage in @stages {
    (stage.tone != :work or couple.prospect() == :job)
      and (stage.tone != :love or couple.prospect() == :romance)
  }
  // Nobody is courting, engaged to, hired by or the employer of two people at once.
  claim every one, its in @stages {
    every another, theirs in @stages {
      if its.is_commitment() and theirs.is_commitment() and one.overlaps(another) { one == another }
    }
  }

pub fn Ties.new() -> Ties { Ties {} }

pub fn Ties.stage(self, couple: Pair) -> Stage { @stages.get(couple) else :strangers }

// What the two could still be to each other, given that either may have found someone else.
pub fn Ties.prospect(self, couple: Pair) -> Prospect {
  spec is_free = every other: Pair {
    other == couple or not other.overlaps(couple) or not @stage(other).is_commitment()
  }

  claim result == (if is_free { couple.prospect() } else { :nothing })

  is_taken = @stages.any(
    (other, stage) => other != couple and other.overlaps(couple) and stage.is_commitment()
  )
  if is_taken { :nothing } else { couple.prospect() }
}

// Sends two members of a group off to find change together.
pub fn Ties.meet(edit self, couple: Pair, group: [Person]) {
  claim @stage(couple)
    == meeting.next_stage(old @stage(couple), couple.chemistry_in(group), old @prospect(couple))
  claim every other: Pair { other == couple or @stage(other) == old @stage(other) }

  @stages[couple] =
    meeting.next_stage(@stage(couple), couple.chemistry_in(group), @prospect(couple))
}

// Someone whom this person is in a feud with.
pub fn Ties.rival_of(self, person: Person) -> Person? {
  claim (result is none) == every couple: Pair { not couple.has(person) or @stage(couple) != :feud }

  Person.all.first_where(other => other != person and @stage(pair(person, other)) == :feud)
}

// Whether this person wants company, and has yet to make a friend.
pub fn Ties.is_lonely(self, person: Person) -> Bool {
  person.need == :company
    and not @stages.any((couple, stage) => couple.has(person) and stage == :friends)
}
