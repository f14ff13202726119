// The dialog in which a producer gives a broadcaster a grant, or changes it.
import editing { Draft }
import widgets/dialog { Dialog }
import ../../share/terms { Euros }
import ../../src/lineup { Row }
import ../../src/support { Money }
import ./layout { AskBeforeLosing, EurosField }

pub view GrantDialog(row: Row, on.close) {
  live saved = Money { amount: Euros(row.grant else panic("a producer sees every grant")) }
  var draft = Draft.of(@saved)

  <Dialog aria-label="Grant for {row.label}" on.close={on.close()}>
    <AskBeforeLosing form_id="grant"/>
    <form
      id="grant"
      data-never-store=""
      edits={edit @draft}
      key={row.id}
      on.submit={
        await Server.support.set_grant(row.id, form)
        on.close()
      }
    >
      <h2>"Grant for {row.label}"</h2>
      <EurosField
        label="Most that the fund will pay"
        value={edit @draft.amount}
        required
        autofocus
      />
      <p class="muted">
        "It stays promised whatever they answer. Only their liaison and the producers can see it."
      </p>
      <footer>
        <button type="button" on.click={on.close()}>"Cancel"</button>
        <button class="primary">"Save grant"</button>
      </footer>
    </form>
  </Dialog>
}
