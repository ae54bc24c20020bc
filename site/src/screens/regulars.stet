// Everyone who rides the bus, how they stand with each other, and the stories so far.
import ../art/portrait { Portrait }
import ../art/web { Web }
import ../rules/cast { Person }
import ../rules/chronicle { Story }
import ../rules/favors { Kind }
import ../rules/game { Game }
import ../rules/money { naira }
import ../words/lives
import ../words/people
import ../words/thanks
import ./facts { TemperTag, Wish }
import ./favor { FavorStatus }
import ./story_card { StoryCard }

pub view Regulars(game: Game) {
  var selected: Person? = none
  live heard = game.heard()

  <div class="regulars">
    <Web
      heard={@heard}
      selected={@selected}
      on.select={@selected = if @selected == value { none } else { value }}
    />
    <div class="notebook" key={@selected}>
      if @selected is some(person) {
        <Profile person={person} game={game}/>
        <Stories
          stories={@heard.filter(story => story.couple.has(person))}
          empty="You've heard nothing about {person.label} yet."
        />
      } else {
        <FavorsEarned game={game}/>
        <h2>"The gist so far"</h2>
        <Stories
          stories={@heard}
          empty="Nothing yet. Join two people, and one of them will tell you about it on another day. Meanwhile, press a face to see who's who."
        />
      }
    </div>
  </div>
}

view Profile(person: Person, game: Game) {
  live owed = game.owed_to(person)

  <section class="sheet profile">
    <header>
      <Portrait person={person}/>
      <div class="about">
        <h2>{person.label}</h2>
        <Wish person={person} heard={game.heard()}/>
      </div>
    </header>
    <p>{lives.biography(person)}</p>
    <p class="aside"><TemperTag temper={person.temper}/> " {people.nature(person.temper)}"</p>
    <FavorStatus person={person} game={game}/>
    if @owed > 0 { <p class="bad">"You owe {person.label} {naira(@owed)}."</p> }
  </section>
}

view FavorsEarned(game: Game) {
  live grateful = Person.all.filter(person => game.has_earned_favor(person))

  if @grateful.is_empty() { return }
  <section class="sheet favors-earned">
    <h3>"Favors"</h3>
    <dl>
      for kind in Kind.all {
        theirs = @grateful.filter(person => favors.kind_for(person.need) == kind)
        if theirs.is_empty() { continue }
        owing = theirs.filter(person => game.favor_used_by(person) is none)
        done = theirs.filter(person => not owing.has(person))
        <dt>{thanks.name_of(kind)}</dt>
        <dd>
          if not owing.is_empty() { <p class="favor-status">"Unused: {people.names(owing)}"</p> }
          if not done.is_empty() {
            <p class="favor-status is-used">"Used: {people.names(done)}"</p>
          }
        </dd>
      }
    </dl>
  </section>
}

// The newest story comes first.
view Stories(stories: [Story], empty: Str) {
  if stories.is_empty() { <p class="aside">{empty}</p> }
  for story in stories.reversed() key (story.day, story.couple) { <StoryCard story={story}/> }
}
