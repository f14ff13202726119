// The chain of departures, a round at a time.
import ../../src/what_if { Charge, Preview }
import ./cost_bar { CostBar, Legend, Piece, Tone }
import ./figures { ceiling_and_grant, euros }

fn piece_for(charge: Charge) -> Piece {
  tone: Tone = if charge.margin < 0 {
    :over
  } else if charge.is_wavering {
    :wavering
  } else {
    :firm
  }

  Piece { id: charge.id, label: charge.label, fee: charge.fee, tone }
}

pub view Chain(preview: Preview) {
  <div class="stack">
    <div class="row spread">
      <h2>"Round by round"</h2><Legend tones={[:firm, :wavering, :over]}/>
    </div>
    <ol class="timeline">
      for i, charges in preview.rounds key i { <Round number={i + 1} charges={charges}/> }
      <li>
        if preview.settled.is_empty() {
          <h3 class="danger">"Nobody is left to pay"</h3>
        } else {
          <h3>"Settled: {preview.settled.size.with_noun("remains", "remain")} and can pay"</h3>
          <CostBar id="settled" label="The settled fees" pieces={preview.settled.map(piece_for)}/>
        }
      </li>
    </ol>
  </div>
}

view Round(number: Int, charges: List<Charge>) {
  live over = charges.filter(charge => charge.margin < 0)

  <li>
    <h3>"Round {number}: {@over.size} of {charges.size} can't pay"</h3>
    <CostBar
      id="round-{number}"
      label="The fees in round {number}"
      pieces={charges.map(piece_for)}
    />
    <ul class="departures">
      for charge in @over {
        <li>
          <span>
            <a href="/broadcasters/{charge.id}">{charge.label}</a>
            " is asked for {euros(charge.fee)} and can pay {ceiling_and_grant(charge.ceiling, charge.grant)}"
          </span>
          if charge.fee_today is none {
            <span class="badge">"Already priced out"</span>
          } else {
            <span class="badge danger">"{euros(-charge.margin)} short"</span>
          }
        </li>
      }
    </ul>
  </li>
}
