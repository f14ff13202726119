// The forms in which a producer tries other grants and saves them. trial.stet keeps the tries.
import calls
import text_search
import widgets/combobox { SearchableSelect }
import widgets/toasts
import ../../share/terms { Euros }
import ../../src/support { GrantChange }
import ../../src/what_if { Candidate, Preview, Raise }
import ./figures { euros }
import ./layout { AskBeforeLosing, EurosField }

// `on.try_grant` is given a broadcaster's id and the amount.
pub view GrantForm(candidates: List<Candidate>, has_tries: Bool, on.try_grant: (Text, Euros)) {
  var search = ""
  live options =
    candidates.map(it => combobox.Option { value: it.id, label: "{it.name}, {it.country}" })

  fn send(broadcaster: Text, amount: Euros) { on.try_grant((broadcaster, amount)) }

  // With tries, the screen asks already, and this question's words would take the place of its own.
  if not has_tries { <AskBeforeLosing form_id="try-grant"/> }

  // allow(unchecked-edit): this saves nothing, and only changes the preview.
  <form
    id="try-grant"
    class="stack tight"
    data-never-store=""
    on.submit={
      send(form)
      form.reset()
    }
  >
    <label for="grantee">"Another grant for"</label>
    <SearchableSelect
      id="grantee"
      name="broadcaster"
      placeholder="Name or country"
      required
      options={@options.filter(it => text_search.contains(it.label, @search))}
      on.search={@search = value}
    />
    <div class="row bottom">
      <EurosField label="Grant to try" name="amount" required/>
      <button aria-label="Try this grant">"Try"</button>
    </div>
  </form>
}

pub view RaiseOffer(raises: List<Raise>, on.try_raises) {
  <div class="stack tight">
    <div class="row spread">
      <p>
        "Raising grants by {euros(raises.sum(raise => raise.amount))} in all would stop the chain."
      </p>
      <button on.click={on.try_raises()}>
        if raises.size == 1 { "Try this raise" } else { "Try these raises" }
      </button>
    </div>
    <ul class="list">
      for raise in raises {
        <li>
          <div>{raise.label}</div><span>"+{euros(raise.amount)}, to {euros(raise.grant)}"</span>
        </li>
      }
    </ul>
  </div>
}

// Lists the preview's tried grants, and saves them as `changes`. Both handlers are given what was
// sent. `is_stale` says that a newer try is on its way, which a save would leave out.
pub view SaveForm(
  preview: Preview,
  changes: List<GrantChange>,
  is_stale: Bool,
  on.stopped: List<GrantChange>,
  on.saved: List<GrantChange>,
) {
  // `calls.deciding_on` won't do, since it forgets a change that comes along with a new choice.
  fn save(sent: List<GrantChange>) {
    // allow(unchecked-edit): the amounts that these replace don't follow a refresh.
    await Server.support.save_tried(calls.Seen.of(sent)) catch error {
      // With no `await` this does nothing after Start over, so it can't excuse a later try.
      if error.code == "changed_elsewhere" { on.stopped(sent) }
      fail error
    }

    toasts.show("The grants have been saved.", kind: :success)
    await on.saved(sent)
  }

  <form class="card stack" on.submit={await save(changes)}>
    <h2>"Tried grants"</h2>
    <ul class="list tried">
      for grant in preview.tried {
        <li>
          <div>{grant.label}<small>"Saved: {euros(grant.saved)}"</small></div>
          <strong>{euros(grant.amount)}</strong>
        </li>
      }
    </ul>
    if preview.over_fund > 0 {
      <p class="alert warning" role="status">
        "The grants would be {euros(preview.over_fund)} over the fund."
      </p>
    }
    <p class="muted">"Saving them saves no leaver, cost or weight."</p>
    <footer><button class="primary" disabled={is_stale}>"Save these grants"</button></footer>
  </form>
}
