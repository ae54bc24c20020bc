// One story, as a returning rider told it.
import ../art/portrait { Mood, Portrait }
import ../rules/chronicle { Story }
import ../rules/meeting { Stage, Tone }
import ../rules/money { naira }
import ../words/gist

table mood_for(tone: Tone) -> Mood {
  :trouble => :cross
  :neutral => :calm
  else     => :glad
}

pub view StoryCard(story: Story, looks_ahead: Bool = true) {
  teller = story.teller else return
  other = story.couple.other(teller)

  <article class="story tone-{story.after.tone.name}">
    <header>
      <div class="faces">
        for person in [teller, other] {
          <Portrait person={person} mood={mood_for(story.after.tone)}/>
        }
      </div>
      <div>
        <h3>"{teller.label} on {other.label}"</h3>
        <small>"Day {story.day.number()}, {naira(story.note.value)} at {story.stop.label}"</small>
      </div>
      <StageTag stage={story.after}/>
    </header>
    <blockquote>"“{gist.quote(story, teller)}”"</blockquote>
    <p class="aside">{gist.reason(story, looks_ahead: looks_ahead)}</p>
  </article>
}

pub view StageTag(stage: Stage) {
  <span class="stage tone-{stage.tone.name}">{stage.label}</span>
}
