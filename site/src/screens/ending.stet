// The last Sunday, when everything has come out.
import ../art/portrait { Portrait }
import ../rules/cast { Person }
import ../rules/chronicle { Story }
import ../rules/game { Game }
import ../rules/money { naira }
import ../rules/progress
import ../words/lives
import ../words/people
import ../words/verdict
import ./facts { Wish }

pub view Ending(game: Game, on.browse, on.restart) {
  live tally = progress.tally(game)
  live judged = verdict.verdict(@tally)

  <div class="ending">
    <header>
      <p>"After two weeks, they call you"</p>
      <h2>{@judged.title}</h2>
      <p>{@judged.remark}</p>
      <dl class="totals">
        <div><dt>"Jobs"</dt><dd>{@tally.jobs}</dd></div>
        <div><dt>"Engagements"</dt><dd>{@tally.engagements}</dd></div>
        <div><dt>"Friendships"</dt><dd>{@tally.friendships}</dd></div>
        <div><dt>"Feuds"</dt><dd>{@tally.feuds}</dd></div>
        <div><dt>"Still owed"</dt><dd>{naira(@tally.owed)}</dd></div>
        <div><dt>"Good name"</dt><dd>{people.signed(@tally.good_name)}</dd></div>
        <div><dt>"Favors used"</dt><dd>{game.used_favors.size}</dd></div>
      </dl>
      <div class="choices">
        <button class="again" on.click={on.restart()}>"Work another two weeks"</button>
        <button on.click={on.browse()}>"Read the last of the gist"</button>
      </div>
    </header>
    <ul class="fates">
      for person in Person.all { <Fate person={person} heard={game.heard()}/> }
    </ul>
  </div>
}

view Fate(person: Person, heard: [Story]) {
  live is_granted = progress.is_wish_granted(heard, person)

  <li class.is-granted={@is_granted} data-person={person.name}>
    <Portrait person={person} mood={if @is_granted { :glad } else { :calm }}/>
    <div class="about">
      <b>{person.label}</b>
      <Wish person={person} heard={heard}/>
      <p>
        if @is_granted { {lives.happy_ending(person)} } else { {lives.open_ending(person)} }
      </p>
    </div>
  </li>
}
