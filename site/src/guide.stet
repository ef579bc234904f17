// The key to the map, the rules, and the hints.
import icons { Icon }
import widgets/dialog { Dialog }
import widgets/shortcuts
import ./current
import ./desk
import ./field { Count, Ground, Square }
import ./field_map { Swatch }
import ./harvest { Patch, full_crop }
import ./keys
import ./scene { Stage }
import ./season { orders_in_a_day }
import ./words

pub view MapKey(stage: Stage) {
  <ul class="map-key" aria-label="Key to the map">
    if stage == :harvest {
      <KeyItem name="Full crop" patch={sample(:furrow)} stage={stage}/>
      <KeyItem name="Missed" patch={sample(:stubble)} stage={stage}/>
      <KeyItem name="Thin" patch={sample(:furrow, depth: 2)} stage={stage}/>
      <KeyItem name="Puddled" patch={sample(:furrow, water: 1)} stage={stage}/>
      <KeyItem name="Trampled" patch={sample(:furrow, tramplings: 1)} stage={stage}/>
    } else {
      <KeyItem name="Stubble, to be plowed" patch={sample(:stubble)} stage={stage}/>
      <KeyItem name="Furrow" patch={sample(:furrow)} stage={stage}/>
      <KeyItem name="Grass, to turn on" patch={sample(:grass, depth: 2)} stage={stage}/>
    }
  </ul>
}

fn sample(ground: Ground, depth: Count = 4, water: Count = 0, tramplings: Count = 0) -> Patch {
  Patch(Square { ground, depth, tramplings }, water)
}

view KeyItem(name: Str, patch: Patch, stage: Stage) {
  <li><Swatch patch={patch} stage={stage}/>{name}</li>
}

pub view RulesButton() {
  var is_open = false

  <button class="ghost" on.click={@is_open = true}>
    <Icon name={icons.book_open}/>"How to play"
  </button>
  if @is_open {
    <Dialog class="rules" aria-label="How to play" on.close={@is_open = false}>
      <h2 tabindex="-1" autofocus>"One routine, three fields"</h2>
      <Rules/>
      <footer><button class="primary" on.click={@is_open = false}>"To the fields"</button></footer>
    </Dialog>
  }
}

view Rules() {
  <div class="topics">
    <section>
      <h3>"The cards"</h3>
      <p>
        "Press a card to add it. In the routine, press one to add under it, or drag it to move it. "
        "Drag an End to take more cards into its "
        "block. The line on the map shows where the ox will go in the first year, and is dotted "
        "where the plow is up."
      </p>
      <p>"Until and If look at one square next to him. Left and right are his, and not yours."</p>
      <p>
        "They can look for a puddle too. Then the maps show the puddles while he works, and his "
        "path can change from year to year."
      </p>
    </section>
    <section>
      <h3>"The ox"</h3>
      <p>
        "He can’t turn on the spot. A turn takes him one square on and one square over, so two turns "
        "skip a strip."
      </p>
      <p>
        "His year ends when he runs out of cards, when the hedge is in his way, or at dusk, after "
        "{orders_in_a_day} orders. What he has plowed by then is sown."
      </p>
    </section>
    <section>
      <h3>"The soil"</h3>
      <p>
        "Each square that he plows passes one unit of soil to his right, if it has any. Grass isn’t "
        "plowed, but soil can land on it. The soil stays where it’s left, and the years add up."
      </p>
      <p>
        "Rain runs downhill to the ditch under the hedge. Where it can’t get out, it’s a puddle. "
        "It falls once a year, and the same squares stay wet until the harvest, whatever he plows. "
        "So he finds a puddle that he has made only next year."
      </p>
    </section>
    <section>
      <h3>"The harvest"</h3>
      <p>
        "A plowed square gives a sheaf for each unit of soil, up to {full_crop}. A puddle halves that, "
        "rounding down. Each time that he stepped on it after it was plowed costs one more."
      </p>
      <MapKey stage={:harvest}/>
    </section>
  </div>
  <shortcuts.Sheet commands={keys.commands}/>
}

pub view HintButton() {
  var is_open = false

  fn borrow() {
    desk.replace_routine(current.farm.plowman)
    @is_open = false
  }

  <button class="link" on.click={@is_open = true}>"Ask the old plowman"</button>
  if @is_open {
    <Dialog aria-label="Hint" on.close={@is_open = false}>
      if current.farm.hint is some(saying) {
        <h2>"The old plowman says"</h2>
        <p class="saying">"“{saying}”"</p>
      } else {
        <h2>"The old plowman"</h2>
      }
      <p class="muted">
        if current.farm.hint is none { "He can " } else { "He can also " }
        "lend you a routine that {words.promise_words(current.farm.plowman_ribbons())}. "
        "If it replaces one of your own, yours is kept as this farm’s spare. "
        "“Bring back my routine” returns it, even after a reload."
      </p>
      <footer>
        <button on.click={borrow()}>"Borrow his routine"</button>
        <button class="primary" autofocus on.click={@is_open = false}>"I’ll try it myself"</button>
      </footer>
    </Dialog>
  }
}
