// How to play.
import widgets/dialog
import widgets/shortcuts
import ../rules/cast { Temper }
import ../rules/reputation { Deed }
import ../words/people
import ../words/verdict
import ./facts { TemperTag }
import ./keys

fn points(deed: Deed) -> Text { people.signed(deed.points) }

pub view Help(on.close) {
  <dialog.Dialog class="help" aria-labelledby="help-title" on.close={on.close()}>
    <h2 id="help-title" tabindex="-1" autofocus>"How to play"</h2>
    <p>
      "Grant as many of the sixteen wishes as you can in twelve working days, and keep your good name. After you take a fare, you have three choices."
    </p>
    <ul>
      <li>
        <b>"Pay. "</b>"Give them their change, if you have the notes ({points(:paid_properly)})."
      </li>
      <li>
        <b>"Delay. "</b>
        "Drive on, and hope for small notes or the right companion. They complain at each stop once their patience runs out ({points(:kept_waiting)}). If they get off unpaid ({points(:left_unpaid)}), you'll still owe them."
      </li>
      <li>
        <b>"Join. "</b>
        "Pick two or more who get off at the same stop, and give them one note that equals their change. If it's a little over, pay off the odd part first. The proud and the fiery resent it ({points(:made_to_share)})."
      </li>
    </ul>
    <h3>"What comes of it"</h3>
    <p>
      "Between people who get on, a job or a friendship takes two meetings, and an engagement three. A clash starts a quarrel, and a second makes it a feud, unless they need each other. Put someone gentle in the group to keep the peace."
    </p>
    <dl class="tempers">
      for temper in Temper.all {
        <dt><TemperTag temper={temper}/></dt>
        <dd>"{people.nature(temper)} {people.wait_for_change(temper)}"</dd>
      }
    </dl>
    <h3>"Favors"</h3>
    <p>
      "Once you hear that someone's wish is granted, they owe you one favor in the whole fortnight. Call it in from their card, while they're aboard and have paid their fare. A feud holds it up until there's a truce. You can take a favor back just as you can notes."
    </p>
    <ul>
      <li>
        <b>"Break a note. "</b>
        "Whoever was hired, or has hired, turns a ₦500 in your hand into two ₦200s and a ₦100, or a ₦1,000 into those and a ₦500."
      </li>
      <li>
        <b>"Keep the change. "</b>
        "Whoever is engaged makes you a gift of all that they're still owed, and gets off as if paid properly ({points(:paid_properly)})."
      </li>
      <li>
        <b>"Send word. "</b>
        "Whoever needed a friend sends for any two regulars. On the next working day they ride to one stop, and neither has the exact fare. Word goes out once a day at most, and never on the last day. Once you've chosen two, a hunch says where they stand, what sharing a note should bring, who is spoken for and whose wish it would grant. It goes by what you've heard, and costs nothing to look at. If the two have shared a note since, it may tell you to wait for their news."
      </li>
    </ul>
    <h3>"The Legend"</h3>
    <p>
      "To be {verdict.Verdict.legend.title}, grant all sixteen wishes and end with a good name of {people.signed(verdict.legendary_name)} or more."
    </p>
    <div class="wide-only">
      <h3>"Keys"</h3>
      <shortcuts.Sheet commands={keys.commands}/>
    </div>
    <button class="primary" on.click={on.close()}>"Back to work"</button>
  </dialog.Dialog>
}
