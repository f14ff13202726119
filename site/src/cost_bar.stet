// The whole cost as one bar, with a piece for each broadcaster that's as wide as its fee.
import widgets/list_keys
import ./figures { euros }

pub table Tone | label: Str {
  firm         | "Confirmed"
  wavering     | "Wavering"
  over         | "Over its ceiling"
}

pub data Piece { key id: Text, label: Text, fee: Int, tone: Tone }

// A piece's fee is in its tooltip. Tab stops at one piece, and the arrow keys reach the rest.
pub view CostBar(id: Str, label: Str, pieces: List<Piece>) {
  var last_focused = 0

  fn move_focus(from: Size, event: KeyEvent) {
    if event.alt or event.meta { return }  // With those, an arrow is the browser's Back or Forward.
    move = list_keys.move_for(event.key, :row) else return
    to = list_keys.item_after(move, from, pieces.size, :stop, _ => true) else return
    event.prevent_default()
    Window.focus("bar-{id}-{to}")
  }

  <ul class="cost-bar" aria-label={label}>
    for i, piece in pieces.sorted_by(it => -it.fee) {
      words = "{piece.label}: {euros(piece.fee)}"
      <li
        id="bar-{id}-{i}"
        class="tone-{piece.tone.name}"
        style.flex-grow="{piece.fee}"
        aria-label={words}
        data-tip={words}
        tabindex={if i == min(@last_focused, pieces.size - 1) { 0 } else { -1 }}
        on.focus={@last_focused = i}
        on.keydown={move_focus(i, event)}
      >
        <span aria-hidden="true">{piece.label}</span>
      </li>
    }
  </ul>
}

pub view Legend(tones: List<Tone>) {
  <ul class="legend">
    for tone in tones { <li><i class="tone-{tone.name}"></i>{tone.label}</li> }
  </ul>
}
