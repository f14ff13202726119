// Where a producer chooses whose withdrawal to preview.
import text_search
import widgets/combobox { MultiSelect }
import ../../src/what_if { Candidate }

fn is_wavering(candidate: Candidate) -> Bool { candidate.followers is not none }

fn confirmed_options(candidates: [Candidate]) -> List<combobox.Option> {
  confirmed = candidates.filter(candidate => not is_wavering(candidate))
  confirmed.map(it => combobox.Option { value: it.id, label: "{it.name}, {it.country}" })
}

// `on.change` is given the ids of all who are to leave.
pub view LeaverPicker(
  candidates: List<Candidate>,
  leavers: List<Candidate>,
  on.change: List<Text>,
) {
  var search = ""
  live ids = leavers.map(leaver => leaver.id)
  live wavering_ids = leavers.filter(is_wavering).map(leaver => leaver.id)

  <div class="stack tight">
    <h2>"Wavering"</h2>
    <p class="muted">
      if candidates.any(is_wavering) {
        "How many would follow, if just that one left."
      } else {
        "Nobody is wavering."
      }
    </p>
    for candidate in candidates {
      followers = candidate.followers else continue
      others = @ids.filter(id => id != candidate.id)
      <label class="choice">
        <input
          type="checkbox"
          aria-label="{candidate.label} leaves"
          checked={@ids.has(candidate.id)}
          on.change={on.change(if checked { others + [candidate.id] } else { others })}
        />
        <span class="row spread">
          <span>
            <strong>{candidate.name}</strong>" "<small class="muted">{candidate.country}</small>
          </span>
          <Followers count={followers}/>
        </span>
      </label>
    }
  </div>
  <div class="stack tight">
    <label for="confirmed-leavers">"Anyone who has confirmed"</label>
    <MultiSelect
      id="confirmed-leavers"
      placeholder="Name or country"
      chosen={confirmed_options(leavers)}
      options={confirmed_options(candidates).filter(it => text_search.contains(it.label, @search))}
      on.search={@search = value}
      on.change={on.change(@wavering_ids + value.map(option => option.value))}
    />
  </div>
}

view Followers(count: Int) {
  <span class="badge" class.danger={count > 0}>
    if count == 0 { "None follow" } else { {count.with_noun("follows", "follow")} }
  </span>
}
