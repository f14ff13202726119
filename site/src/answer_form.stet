// The form in which a liaison records an answer, and the list of those recorded so far.
import editing { Draft }
import locale
import widgets/toasts
import ../../share/position { Answer, Position }
import ../../src/access { Recorded }
import ../../src/answers
import ./figures { AnswerStatus, euros }
import ./layout { AskBeforeLosing, EurosField }

pub view AnswerForm(id: Text, saved: Position) {
  var draft = Draft.of(saved)
  live is_counted = @draft.answer.value()?.is_counted == true

  <AskBeforeLosing form_id="answer"/>
  <form
    id="answer"
    class="card"
    data-never-store=""
    edits={edit @draft}
    key={id}
    on.submit={
      await Server.answers.record(id, form)
      toasts.show("The answer has been recorded.", kind: :success)
    }
  >
    <h2>"Record their answer"</h2>
    <fieldset class="choices" aria-label="Answer">
      for answer in Answer.all {
        <label class="choice">
          <input type="radio" value={answer.name} checked={edit @draft.answer}/>{answer.label}
        </label>
      }
    </fieldset>
    <EurosField
      label="Highest fee they can pay"
      value={edit @draft.ceiling}
      required={@is_counted}
    />
    <label>
      "Note"
      <textarea rows="2" value={edit @draft.note}></textarea>
    </label>
    <p class="muted">
      "The whole team sees the answer. Other liaisons don't see the amount or the note."
    </p>
    <footer><button class="primary">"Record answer"</button></footer>
  </form>
}

pub view History(entries: List<Recorded>) {
  <div class="stack">
    <h2>"History"</h2>
    if entries.is_empty() { <p class="muted">"Nothing has been recorded yet."</p> }
    <ol class="timeline">
      for i, entry in entries key i {
        Position { answer, ceiling, note } = entry.position
        <li>
          <p>
            <AnswerStatus answer={answer}/>
            if answer.is_counted and ceiling is some(amount) { ", up to {euros(amount)}" }
          </p>
          if not note.is_blank() { <p class="note">{note}</p> }
          <small class="muted author">
            <bdi>{entry.author}</bdi>
            if entry.author_email is some(email) { " (" <strong>{email}</strong> ")" }
            " · {locale.date_time(entry.at)}"
          </small>
        </li>
      }
    </ol>
  </div>
}
