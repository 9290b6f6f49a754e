// Where a coordinator sets the week's character and pose.
import router
import text_search
import widgets/combobox
import ../../src/people { Person }
import ../../src/rounds
import ./layout { Field, Shell }

view NewRoundScreen() at "/new-round" in Shell {
  live everyone = await Server.people.list()
  live designers = @everyone.filter(person => person.role is :designer and not person.is_disabled)

  <title>"Start a round"</title>
  <hgroup>
    <h1>"Start a round"</h1>
    <p>"Everyone sees the character and the pose at once, so that they can start drawing."</p>
  </hgroup>
  if @designers.is_empty() {
    <div class="card empty">
      <p>"A round needs a lead designer for the artists to imitate."</p>
      <a class="button primary" href="/people">"Invite the lead designer"</a>
    </div>
  } else {
    <NewRoundForm designers={@designers}/>
  }
}

view NewRoundForm(designers: List<Person>) {
  <form
    class="card narrow-form"
    on.submit={
      id = await Server.rounds.start(form)
      router.push("/rounds/{id}")
    }
  >
    <CharacterField/>
    <Field label="Pose" name="pose" placeholder="Tiptoeing past a sleeping dog" autocomplete="off"/>
    <label>
      "Lead designer"
      <select name="lead_id">
        for designer in designers { <option value={designer.id}>{designer.name}</option> }
      </select>
    </label>
    <footer><button class="primary">"Start the round"</button></footer>
  </form>
}

// Earlier characters are offered, since a new spelling would split one's results in two.
view CharacterField() {
  var typed = ""
  live known = Server.rounds.characters()
  live matches = (@known else []).filter(name => text_search.contains(name, @typed))

  <div class="labeled">
    <label for="character">"Character"</label>
    <combobox.Combobox
      id="character"
      name="character"
      text={@typed}
      options={@matches}
      on.input={@typed = value}
      on.pick={@typed = value}
    >
      view row(name) { {name} }
    </combobox.Combobox>
  </div>
}
