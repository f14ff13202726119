// The dialogs in which a producer adds a broadcaster, or changes one.
import editing { Draft }
import widgets/dialog { Dialog }
import ../../share/broadcaster { Band, Broadcaster }
import ../../src/broadcasters
import ../../src/people
import ./layout { Field }

// This stays open after each one, since a new contest has dozens to add. `on.added` is given
// its id.
pub view AddDialog(on.added: Text, on.close) {
  var draft = Draft<Broadcaster>.blank()

  <Dialog aria-label="Add broadcasters" on.close={on.close()}>
    <form
      edits={edit @draft}
      key={1}
      on.submit={
        id = await Server.broadcasters.add(form)
        form.reset()
        await on.added(id)
        Window.focus("broadcaster-name")
      }
    >
      <h2>"Add broadcasters"</h2>
      <BroadcasterFields details={edit @draft}/>
      <footer>
        <button type="button" on.click={on.close()}>"Close"</button>
        <button class="primary">"Add"</button>
      </footer>
    </form>
  </Dialog>
}

pub view EditDialog(id: Text, label: Str, details: Broadcaster, on.close) {
  var draft = Draft.of(details)

  <Dialog aria-label="Edit {label}" on.close={on.close()}>
    <form
      edits={edit @draft}
      key={id}
      on.submit={
        await Server.broadcasters.update(id, form)
        on.close()
      }
    >
      <h2>"Edit {label}"</h2>
      <BroadcasterFields details={edit @draft}/>
      <footer>
        <button type="button" on.click={on.close()}>"Cancel"</button>
        <button class="primary">"Save"</button>
      </footer>
    </form>
  </Dialog>
}

view BroadcasterFields(edit details: Draft<Broadcaster>) {
  live team = Server.people.list()

  <Field
    label="Name"
    id="broadcaster-name"
    value={edit @details.name}
    required
    autofocus
    autocomplete="off"
  />
  <Field label="Country" value={edit @details.country} required autocomplete="off"/>
  <label>
    "Size"
    <select value={edit @details.band} required>
      <option value="">"Choose a size"</option>
      for band in Band.all { <option value={band.name}>{band.label}</option> }
    </select>
  </label>
  if @team is some(team) {
    <label>
      "Liaison"
      <select aria-label="Liaison" value={edit @details.liaison_id}>
        <option value="">"Nobody yet"</option>
        for person in team if not person.is_disabled or person.id == @details.liaison_id.text() {
          <option value={person.id}>"{person.name} ({person.email})"</option>
        }
      </select>
      <small>
        "They'll record its answers, and see its grant, and its ceilings and notes, past and present."
      </small>
    </label>
  }
}
