// How amounts, answers and outlooks look, on every screen.
import locale
import ../../share/position { Answer, Outlook }
import ../../src/lineup { Row }

pub fn euros(amount: Int) -> Text { locale.money(amount, "EUR", decimals: 0) }

// What a margin is measured from, as in "€140 + €10 grant".
pub fn ceiling_and_grant(ceiling: Int, grant: Int) -> Text {
  if grant == 0 { euros(ceiling) } else { "{euros(ceiling)} + {euros(grant)} grant" }
}

// The fee that a margin is measured against, or none if this person gets no margin. `Row.fee` won't
// do, since it's none for a broadcaster that's priced out, whose margin goes by the fee for joining
// those who remain.
pub fn fee_asked(row: Row) -> Int? { try row.ceiling + try row.grant - try row.margin }

// Names as many as fit in a short line.
pub fn some_names(names: [Text]) -> Text {
  if names.size <= 4 { return locale.list(names) }
  locale.list(names[..3] + ["{names.size - 3} others"])
}

pub view AnswerStatus(answer: Answer) {
  <span
    class="status"
    class.success={answer is :confirmed}
    class.warning={answer is :wavering}
    class.danger={answer is :declined}
  >
    {answer.label}
  </span>
}

pub view OutlookBadge(outlook: Outlook) {
  <span class="badge" class.primary={outlook is :remains} class.danger={outlook is :priced_out}>
    {outlook.label}
  </span>
}

// How far a fee is under or over a ceiling and its grant.
pub view Margin(amount: Int) {
  if amount < 0 {
    <span class="danger">"{euros(-amount)} short"</span>
  } else {
    <span>"{euros(amount)} spare"</span>
  }
}

// One figure in a `<dl class="stats">`, with a line about it.
pub view Stat(label: Str, figure: Str, children: view()) {
  <div><dt>{label}</dt><dd>{figure}</dd><dd>children()</dd></div>
}
