// The life of a tried grant: how it begins, how it's previewed, and how it ends.
import router
import ../../share/terms { Euros, Weights }
import ../../src/support { GrantChange }
import ../../src/what_if { Choices, Preview }
import ./tried_grants { SaveForm }
import ./tries { Tries }

// Adds tried grants to the choices that are in the address. `untried` is the preview of those
// choices alone, since a query that a screen awaits can only depend on its address.
pub helper grant_trial(leaving: List<Text>, cost: Euros?, weights: Weights?, untried: Preview) {
  var tries = Tries()
  var last_result: Preview? = none

  pub live has_tries = not @tries.is_empty()
  pub live choices = Choices { leaving, cost, weights, grants: @tries.amounts() }
  pub live preview = if @has_tries { @last_result else untried } else { untried }

  // ## Beginning

  pub fn try_grant(id: Str, amount: Euros) {
    if not @has_tries { @last_result = none }  // It was for tries that have ended.
    @tries.set(id, amount, saved: @preview.saved_grants.get(id) else 0)
  }

  // ## Previewing, which TriedGrants asks the server for

  pub fn show(result: Preview) {
    @last_result = result
    @tries.end_removed(result)
  }

  // ## Saving

  pub live changes = @tries.to_save(@preview.tried)

  // A colleague's change has stopped a save, and the producer now sees the amounts in `shown`.
  pub fn note_stop(sent: [GrantChange], shown: Preview) {
    for listed in shown.tried {
      if sent.any(it => it.id == listed.id) { @tries.learn(listed.id, listed.saved) }
    }
  }

  // ## Ending
  // A try ends when it's saved, at Start over, when the producer agrees to leave the screen, or
  // when `show` finds that its broadcaster has been removed.

  pub fn end_saved(sent: [GrantChange]) { @tries.end_saved(sent) }

  pub fn start_over() { @tries = Tries() }

  task ask_before_leaving {
    run while @has_tries

    await router.ask_before_leaving("Leave without saving the grants that you've tried?")
  }
}

// Previews the tries, and lists them if `is_listed`. A query runs for as long as its view or helper
// is there, so draw this only while there are tries, or the server works each preview out twice.
pub view TriedGrants(trial: grant_trial, is_listed: Bool = true) {
  live asked = trial.choices
  live latest = Server.what_if.preview(@asked.leaving, @asked.cost, @asked.weights, @asked.grants)

  task report {
    restart on @latest

    if @latest is some(result) { trial.show(result) }
  }

  if not is_listed { return }
  if @latest.failure is some(error) { <p class="alert danger" role="alert">{error.message}</p> }
  if not trial.preview.tried.is_empty() {
    // A stop comes with a new result, which `report` hasn't passed on yet.
    <SaveForm
      preview={trial.preview}
      changes={trial.changes}
      is_stale={@latest is none}
      on.stopped={trial.note_stop(value, shown: @latest else trial.preview)}
      on.saved={trial.end_saved(value)}
    />
  }
}
