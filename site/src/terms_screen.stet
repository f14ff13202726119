// Where a producer sets the cost and the weights.
import editing { Draft }
import widgets/toasts
import ../../share/broadcaster { Band }
import ../../share/terms { Euros, Weights }
import ../../src/contest
import ../../src/what_if { Charge }
import ./figures { euros, some_names }
import ./layout { EurosField, Field, Shell }

view TermsScreen() at "/terms" in Shell {
  live saved = await Server.contest.terms_to_edit()
  var draft = Draft.of(@saved)

  <title>"Cost and weights"</title>
  <header>
    <hgroup>
      <h1>"Cost and weights"</h1>
      <p>"The cost is divided among those who take part, in proportion to their weights."</p>
    </hgroup>
  </header>
  <div class="with-aside">
    <form
      class="card"
      edits={edit @draft}
      key={1}
      on.submit={
        await Server.contest.set_terms(form)
        toasts.show("Saved. Every fee has been worked out again.", kind: :success)
      }
    >
      <Field label="Contest" value={edit @draft.title} required/>
      <EurosField label="Production cost" value={edit @draft.cost} required/>
      <fieldset>
        <legend>"Weight of each size"</legend>
        <div class="weights">
          <Field label="Small" inputmode="numeric" value={edit @draft.weights.small} required/>
          <Field label="Medium" inputmode="numeric" value={edit @draft.weights.medium} required/>
          <Field label="Large" inputmode="numeric" value={edit @draft.weights.large} required/>
          <Field label="Major" inputmode="numeric" value={edit @draft.weights.major} required/>
        </div>
      </fieldset>
      <footer><button class="primary">"Save"</button></footer>
    </form>
    <aside class="stack">
      <h2>"With these numbers"</h2>
      if @draft.cost.value() is some(cost) and @draft.weights.value() is some(weights) {
        <Trial cost={cost} weights={weights}/>
      } else {
        <p class="muted">"Enter a cost and all four weights, to see what each size would pay."</p>
      }
    </aside>
  </div>
}

// Shows what the typed numbers would do, before they're saved.
view Trial(cost: Euros, weights: Weights) {
  live outcome = Server.what_if.preview([], cost, weights)

  preview = @outcome else return

  <ul class="list">
    for band in Band.all {
      <li><div>{band.label}</div><strong>{fee_range(preview.settled, band)}</strong></li>
    }
  </ul>
  <p class="alert" class.danger={not preview.lost.is_empty()}>
    "{preview.settled.size} would remain. "
    if preview.lost.is_empty() {
      "Nobody new is priced out."
    } else {
      "This prices out {some_names(preview.lost)}."
    }
  </p>
  <p class="muted">"With the saved grants, the fund would pay {euros(preview.fund_pays)}."</p>
}

// Rounding can leave broadcasters of one size a euro apart.
fn fee_range(charges: [Charge], band: Band) -> Text {
  fees = charges.filter(charge => charge.band == band).map(charge => charge.fee)
  (some(low), some(high)) = (fees.min(), fees.max()) else return "Nobody"
  if low == high { euros(low) } else { "{euros(low)} or {euros(high)}" }
}
