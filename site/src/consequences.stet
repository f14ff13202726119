// What a preview comes to: who would be lost, and what the rest would pay.
import locale
import extra/data_table { column, Query }
import ../../share/broadcaster { max_broadcasters }
import ../../src/what_if { Candidate, Charge, Choices, Preview }
import ./figures { ceiling_and_grant, euros, Margin, some_names, Stat }
import ./tried_grants { RaiseOffer }

// An old link may name someone who is no longer counted.
pub fn leavers_in(choices: Choices, candidates: [Candidate]) -> List<Candidate> {
  candidates.filter(candidate => choices.leaving.has(candidate.id))
}

pub fn is_today(choices: Choices, candidates: [Candidate]) -> Bool {
  leavers_in(choices, candidates).is_empty()
    and choices.cost is none
    and choices.weights is none
    and choices.grants.is_empty()
}

// The heading goes by the preview's own choices, so that it always describes these figures.
pub view Consequences(
  preview: Preview,
  candidates: List<Candidate>,
  is_out_of_date: Bool,
  on.try_cost: Int,
  on.try_raises,
) {
  live leavers = leavers_in(preview.choices, candidates).map(leaver => leaver.label)

  <div class="stack verdict stage dark" aria-live="polite">
    if is_out_of_date {
      <strong class="out-of-date">"This result is out of date"</strong>
    }
    <h2>
      if is_today(preview.choices, candidates) {
        "As things stand"
      } else if @leavers.is_empty() {
        "If nobody withdraws"
      } else {
        "Without {some_names(@leavers)}"
      }
      ", at a cost of {euros(preview.cost)}"
      if preview.choices.weights is not none { ", with other weights" }
    </h2>
    <dl class="stats">
      <Stat label="Remaining" figure="{preview.settled.size}">
        "{preview.remaining_today} today"
      </Stat>
      <Stat label="Newly priced out" figure="{preview.lost.size}">{some_names(preview.lost)}</Stat>
      if overall_rise(preview.settled) is some(rise) {
        <Stat label="Fees" figure="{plus_if(rise > 0.0)}{locale.percent(rise, max_decimals: 1)}">
          "For those who remain"
        </Stat>
      }
    </dl>
    <p>"The fund would pay {euros(preview.fund_pays)}."</p>
    if is_today(preview.choices, candidates) {
      <p>"Choose a broadcaster, to see who would follow it out."</p>
    }
    if preview.rescue_cost is some(cost) {
      <div class="row spread">
        <p>"Cutting the cost by {euros(preview.cost - cost)} would stop the chain."</p>
        <button on.click={on.try_cost(cost)}>"Try {euros(cost)}"</button>
      </div>
    }
    if not preview.raises.is_empty() {
      <RaiseOffer raises={preview.raises} on.try_raises={on.try_raises()}/>
    }
  </div>
}

fn plus_if(is_rise: Bool) -> Str {
  if is_rise { "+" } else { "" }
}

// How much more those who remain both today and in the preview would pay, as a fraction.
fn overall_rise(charges: [Charge]) -> F64? {
  paid_today = charges.filter_map(charge => charge.fee_today).sum()
  if paid_today == 0 { return none }
  F64(charges.filter_map(charge => charge.rise).sum()) / F64(paid_today)
}

pub view FeeChanges(charges: List<Charge>) {
  var query = Query { page_size: max_broadcasters }
  live columns = [
    column("name", "Broadcaster"),
    column("fee_today", "Today"),
    column("fee", "Would pay"),
    column("rise", "Change"),
    column("margin", "Margin"),
  ]
  live table = data_table.table(
    charges,
    charge => charge.id,
    @columns,
    @query,
    default_sort: "margin",
    on.query: @query = value,
  )

  <div class="stack">
    <h2>"What the rest would pay"</h2>
    <data_table.Table table={@table} label="Fees in this preview" cell={ChargeCell}/>
  </div>
}

view ChargeCell(charge: Charge, field: Text) {
  match field {
    "name" => {
      <a class="row-link" href="/broadcasters/{charge.id}"><strong>{charge.name}</strong></a>
      <span class="muted">" {charge.country}"</span>
    }
    "fee_today" => "{charge.fee_today.map(euros) else "Priced out"}"
    "fee" => <strong>{euros(charge.fee)}</strong>
    "rise" => if charge.rise is some(rise) { "{plus_if(rise > 0)}{euros(rise)}" }
    else => {
      <Margin amount={charge.margin}/>
      if charge.grant > 0 {
        <span class="muted">" of {ceiling_and_grant(charge.ceiling, charge.grant)}"</span>
      }
    }
  }
}
