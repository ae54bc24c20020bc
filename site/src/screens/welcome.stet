// The first screen.
import ../art/portrait { Portrait }
import ../art/street { Street }
import ../rules/cast { Person }
import ../rules/game { Game }

pub view Welcome(is_save_unreadable: Bool, on.start) {
  <main class="welcome">
    <Street trip={Game(0).trip} sky={:dawn}/>
    <div class="pitch">
      <h1>"No change," <br/> <em>"go together"</em></h1>
      <div>
        <p>
          "You're the conductor of a Lagos danfo, and you never have enough small notes. So you hand two strangers one ₦1,000 and tell them to sort it out."
        </p>
        <p>
          "Ten minutes of looking for change can lead to a job, a wedding or a feud. You have two weeks, and sixteen regulars who all want something."
        </p>
        if is_save_unreadable {
          <p class="lost-game" role="alert">
            "Your saved game can't be read. Reloading the page may help. If you start work, a new game takes its place."
          </p>
        }
        <button class="primary" on.click={on.start()}>"Start work"</button>
      </div>
    </div>
    <ul class="lineup" aria-label="The regulars">
      for person in Person.all { <li><Portrait person={person}/>{person.label}</li> }
    </ul>
  </main>
}
