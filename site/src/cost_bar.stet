// The whole cost as one bar, with a piece for each broadcaster that's as wide as its fee.
import ./figures { euros }

pub table Tone | label: Str {
  firm         | "Confirmed"
  wavering     | "Wavering"
  over         | "Over its ceiling"
}

pub data Piece { key id: Text, name: Text, fee: Int, tone: Tone }

pub view CostBar(label: Str, pieces: List<Piece>) {
  <ul class="cost-bar" aria-label={label}>
    for piece in pieces.sorted_by(it => -it.fee) {
      words = "{piece.name}: {euros(piece.fee)}"
      <li
        class="tone-{piece.tone.name}"
        style.flex-grow="{piece.fee}"
        aria-label={words}
        data-tip={words}
      >
        <span aria-hidden="true">{piece.name}</span>
      </li>
    }
  </ul>
}

pub view Legend(tones: List<Tone>) {
  <ul class="legend">
    for tone in tones { <li><i class="tone-{tone.name}"></i>{tone.label}</li> }
  </ul>
}
