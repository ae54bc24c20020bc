// Everyone who rides the bus, how they stand with each other, and the stories so far.
import ../art/portrait { Portrait }
import ../art/web { Web }
import ../rules/cast { Person }
import ../rules/chronicle { Story }
import ../rules/game { Game }
import ../rules/money { naira }
import ../words/lives
import ../words/people
import ./rider_card { TemperTag }
import ./story_card { StoryCard }
import ./wish { Wish }

pub view Regulars(game: Game) {
  var selected: Person? = none
  live heard = game.heard()

  <div class="regulars">
    <Web
      heard={@heard}
      selected={@selected}
      on.select={@selected = if @selected == value { none } else { value }}
    />
    <div class="notebook" key={@selected}>
      if @selected is some(person) {
        <Profile person={person} game={game}/>
        <Stories
          stories={@heard.filter(story => story.couple.has(person))}
          empty="You've heard nothing about {person.label} yet."
        />
      } else {
        <h2>"The gist so far"</h2>
        <Stories
          stories={@heard}
          empty="Nothing yet. Join two people, and one of them will tell you about it on another day. Meanwhile, press a face to see who's who."
        />
      }
    </div>
  </div>
}

view Profile(person: Person, game: Game) {
  live owed = game.owed_to(person)

  <section class="sheet profile">
    <header>
      <Portrait person={person}/>
      <div class="about">
        <h2>{person.label}</h2>
        <Wish person={person} heard={game.heard()}/>
      </div>
    </header>
    <p>{lives.biography(person)}</p>
    <p class="aside"><TemperTag temper={person.temper}/> " {people.nature(person.temper)}"</p>
    if @owed > 0 { <p class="bad">"You owe {person.label} {naira(@owed)}."</p> }
  </section>
}

// The newest story comes first.
view Stories(stories: [Story], empty: Str) {
  if stories.is_empty() { <p class="aside">{empty}</p> }
  for story in stories.reversed() key (story.day, story.couple) { <StoryCard story={story}/> }
}
