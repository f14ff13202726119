// Where a producer sets the cost and the weights.
import editing { Draft }
import widgets/toasts
import ../../src/contest
import ./layout { EurosField, Field, Shell }

view TermsScreen() at "/terms" in Shell {
  live saved = await Server.contest.terms_to_edit()
  var draft = Draft.of(@saved)

  <title>"Cost and weights"</title>
  <header>
    <hgroup>
      <h1>"Cost and weights"</h1>
      <p>"The cost is divided among those who take part, in proportion to their weights."</p>
    </hgroup>
  </header>
  <div class="with-aside">
    <form
      class="card"
      edits={edit @draft}
      key={1}
      on.submit={
        await Server.contest.set_terms(form)
        toasts.show("Saved. Every fee has been worked out again.", kind: :success)
      }
    >
      <Field label="Contest" value={edit @draft.title} required/>
      <EurosField label="Production cost" value={edit @draft.cost} required/>
      <fieldset>
        <legend>"Weight of each size"</legend>
        <div class="weights">
          <Field label="Small" inputmode="numeric" value={edit @draft.weights.small} required/>
          <Field label="Medium" inputmode="numeric" value={edit @draft.weights.medium} required/>
          <Field label="Large" inputmode="numeric" value={edit @draft.weights.large} required/>
          <Field label="Major" inputmode="numeric" value={edit @draft.weights.major} required/>
        </div>
      </fieldset>
      <footer><button class="primary">"Save"</button></footer>
    </form>
  </div>
}
