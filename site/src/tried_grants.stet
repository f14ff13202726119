// Where a producer tries other grants in a preview, and saves them.
import calls
import text_search
import widgets/combobox { SearchableSelect }
import widgets/toasts
import ../../share/terms { Euros }
import ../../src/support { GrantChange }
import ../../src/what_if { Candidate, Choices, Preview, Raise, TriedGrant }
import ./figures { euros }
import ./layout { AskBeforeLosing, EurosField }
import ./tries { Tries }

// `on.try_grant` is given a broadcaster's id and the amount.
pub view GrantForm(candidates: List<Candidate>, has_tries: Bool, on.try_grant: (Text, Euros)) {
  var search = ""
  live options =
    candidates.map(it => combobox.Option { value: it.id, label: "{it.name}, {it.country}" })

  fn send(broadcaster: Text, amount: Euros) { on.try_grant((broadcaster, amount)) }

  // With tries, the screen asks already, and this question's words would take the place of its own.
  if not has_tries { <AskBeforeLosing form_id="try-grant"/> }

  // allow(unchecked-edit): this saves nothing, and only changes the preview.
  <form
    id="try-grant"
    class="stack tight"
    data-never-store=""
    on.submit={
      send(form)
      form.reset()
    }
  >
    <label for="grantee">"Another grant for"</label>
    <SearchableSelect
      id="grantee"
      name="broadcaster"
      placeholder="Name or country"
      required
      options={@options.filter(it => text_search.contains(it.label, @search))}
      on.search={@search = value}
    />
    <div class="row bottom">
      <EurosField label="Grant to try" name="amount" required/>
      <button aria-label="Try this grant">"Try"</button>
    </div>
  </form>
}

pub view RaiseOffer(raises: List<Raise>, on.try_raises) {
  <div class="stack tight">
    <div class="row spread">
      <p>
        "Raising grants by {euros(raises.sum(raise => raise.amount))} in all would stop the chain."
      </p>
      <button on.click={on.try_raises()}>
        if raises.size == 1 { "Try this raise" } else { "Try these raises" }
      </button>
    </div>
    <ul class="list">
      for raise in raises {
        <li>
          <div>{raise.label}</div><span>"+{euros(raise.amount)}, to {euros(raise.grant)}"</span>
        </li>
      }
    </ul>
  </div>
}

// Previews these choices, and gives each result to `on.result`. If a colleague's change stops a
// save, `on.stopped` is given its grants as they're now listed.
pub view TriedGrants(
  choices: Choices,
  tries: Tries,
  on.result: Preview,
  on.saved: List<GrantChange>,
  on.stopped: List<TriedGrant>,
) {
  live latest =
    Server.what_if.preview(choices.leaving, choices.cost, choices.weights, choices.grants)
  live shown = calls.keep_previous(@latest)

  task report {
    restart on @latest

    if @latest is some(preview) { await on.result(preview) }
  }

  // `calls.deciding_on` won't do, since it forgets a change that comes along with a new choice.
  fn save(sent: List<GrantChange>) {
    // allow(unchecked-edit): these saved amounts are from `tries`, which no refresh changes.
    await Server.support.save_tried(calls.Seen.of(sent)) catch error {
      if error.code == "changed_elsewhere" and @shown.value is some(preview) {
        on.stopped(preview.tried.filter(grant => sent.any(it => it.id == grant.id)))
      }

      fail error
    }

    toasts.show("The grants have been saved.", kind: :success)
    await on.saved(sent)
  }

  if @latest.failure is some(error) { <p class="alert danger" role="alert">{error.message}</p> }
  if @shown.value is some(preview) and not preview.tried.is_empty() {
    <SaveForm
      tried={preview.tried}
      over_fund={preview.over_fund}
      is_stale={@shown.is_stale}
      on.save={await save(tries.to_save(preview.tried))}
    />
  }
}

// For when there's nothing to preview, and so no list. A result still tells of a removal.
pub view UnlistedGrants(choices: Choices, on.result: Preview) {
  live latest =
    Server.what_if.preview(choices.leaving, choices.cost, choices.weights, choices.grants)

  task report {
    restart on @latest

    if @latest is some(preview) { await on.result(preview) }
  }
}

// `is_stale` says that a newer try is on its way, which Save would leave out.
view SaveForm(tried: List<TriedGrant>, over_fund: Int, is_stale: Bool, on.save) {
  <form class="card stack" on.submit={await on.save()}>
    <h2>"Tried grants"</h2>
    <ul class="list tried">
      for grant in tried {
        <li>
          <div>{grant.label}<small>"Saved: {euros(grant.saved)}"</small></div>
          <strong>{euros(grant.amount)}</strong>
        </li>
      }
    </ul>
    if over_fund > 0 {
      <p class="alert warning" role="status">
        "The grants would be {euros(over_fund)} over the fund."
      </p>
    }
    <p class="muted">"Saving them saves no leaver, cost or weight."</p>
    <footer><button class="primary" disabled={is_stale}>"Save these grants"</button></footer>
  </form>
}
