// A producer's preview of who would follow whom out. The choices are in the address, to share,
// apart from tried grants, which are as confidential as ceilings.
import icons { Icon }
import ../../share/terms { Euros, Weight, Weights }
import ../../src/contest
import ../../src/what_if { Preview }
import ./chain { Chain }
import ./consequences { Consequences, FeeChanges, is_today, leavers_in }
import ./layout { EurosField, Field, Shell }
import ./leaver_picker { LeaverPicker }
import ./trial { grant_trial, TriedGrants }
import ./tried_grants { GrantForm }

fn ids_in(text: Str) -> List<Text> { text.words().list().map(id => Text(id)) }

// The address has them from small to major, as in "1 2 4 8".
fn weights_in(text: Str) -> Weights? {
  [small, medium, large, major] =
    text.words().list().filter_map(word => Weight.of(try word.to_int())) else return none
  Weights { small, medium, large, major }
}

view WhatIfScreen(
  edit leaving: Text = "",
  edit cost: Euros? = none,
  edit weights: Text = "",
) at "/what-if" in Shell {
  live candidates = await Server.what_if.candidates()
  live terms = await Server.contest.terms_to_edit()
  live untried = await Server.what_if.preview(ids_in(@leaving), @cost, weights_in(@weights))
  live trial = grant_trial(ids_in(@leaving), @cost, weights_in(@weights), @untried)
  live preview = @trial.preview

  // The old result stays until a new one comes, which takes as long as an outage does.
  live is_out_of_date = @preview.choices != @trial.choices

  <title>"What if"</title>
  <header>
    <hgroup>
      <h1>"What if someone leaves?"</h1>
      <p>"This is only a preview. It never changes a recorded answer."</p>
    </hgroup>
    if not is_today(@trial.choices, @candidates) {
      <button
        class="ghost"
        on.click={
          (@leaving, @cost, @weights) = ("", none, "")
          @trial.start_over()
        }
      >
        <Icon name={icons.rotate_ccw}/>"Start over"
      </button>
    }
  </header>
  if @candidates.is_empty() {
    <p class="empty">
      "There's nothing to preview until a broadcaster has confirmed or is wavering."
    </p>

    // The tries stay, and a result still tells of a removal.
    if @trial.has_tries { <TriedGrants trial={@trial} is_listed={false}/> }
    return
  }
  <div class="with-aside aside-first">
    <Tally preview={@preview} is_out_of_date={@is_out_of_date}/>
    <div class="stack roomy">
      <LeaverPicker
        candidates={@candidates}
        leavers={leavers_in(@trial.choices, @candidates)}
        on.change={@leaving = value.join(" ")}
      />
      <CostForm key={@cost} cost={@cost} on.try_cost={@cost = value}/>
      <WeightsForm
        key={@weights}
        weights={weights_in(@weights) else @terms.weights}
        on.try_weights={@weights = "{value.small} {value.medium} {value.large} {value.major}"}
      />
      <GrantForm
        candidates={@candidates}
        has_tries={@trial.has_tries}
        on.try_grant={@trial.try_grant(value.0, value.1)}
      />
    </div>
    <div class="stack roomy" class.faded={@is_out_of_date}>
      <Consequences
        preview={@preview}
        candidates={@candidates}
        is_out_of_date={@is_out_of_date}
        on.try_cost={@cost = Euros.of(value)}
        on.try_raises={for raise in @preview.raises { @trial.try_grant(raise.id, raise.grant) }}
      />
      if @trial.has_tries { <TriedGrants trial={@trial}/> }
      <Chain preview={@preview}/>
      if not @preview.settled.is_empty() { <FeeChanges charges={@preview.settled}/> }
    </div>
  </div>
}

// Only a narrow screen shows this. It isn't a live region, since Consequences announces the same.
view Tally(preview: Preview, is_out_of_date: Bool) {
  <dl class="tally stage dark">
    <div><dt>"Remaining"</dt><dd>"{preview.settled.size}"</dd></div>
    <div><dt>"Newly priced out"</dt><dd>"{preview.lost.size}"</dd></div>
    if is_out_of_date {
      <div class="out-of-date">
        <dt class="sr-only">"Warning"</dt><dd>"These counts are out of date"</dd>
      </div>
    }
  </dl>
}

view CostForm(cost: Euros?, on.try_cost: Euros?) {
  fn send(amount: Euros?) { on.try_cost(amount) }

  // allow(unchecked-edit): this saves nothing, and only changes the address.
  <form class="row bottom" on.submit={send(form)}>
    <EurosField label="Another cost" name="amount" value={cost}/>
    <button>"Try"</button>
  </form>
}

view WeightsForm(weights: Weights, on.try_weights: Weights) {
  // allow(unchecked-edit): this saves nothing, and only changes the address.
  <form class="stack tight" on.submit={on.try_weights(form)}>
    <fieldset>
      <legend>"Other weights"</legend>
      <div class="four-weights">
        <Field label="Small" name="small" inputmode="numeric" value={weights.small} required/>
        <Field label="Medium" name="medium" inputmode="numeric" value={weights.medium} required/>
        <Field label="Large" name="large" inputmode="numeric" value={weights.large} required/>
        <Field label="Major" name="major" inputmode="numeric" value={weights.major} required/>
      </div>
    </fieldset>
    <div><button>"Try these weights"</button></div>
  </form>
}
