// A liaison's own broadcasters, with those that need a call first.
import locale
import ../../share/position { Answer, Outlook }
import ../../src/lineup { Row }
import ./figures { AnswerStatus, ceiling_and_grant, euros, fee_asked, Margin, OutlookBadge }
import ./layout { Shell }

table urgency(outlook: Outlook, answer: Answer) -> Int {
  :priced_out | _          => 0
  _           | :wavering  => 1
  _           | :awaiting  => 2
  _           | :confirmed => 3
  _           | :declined  => 4
}

fn mine_by_urgency(rows: [Row]) -> List<Row> {
  var mine = rows.filter(row => row.is_mine)
  locale.sort_by(edit mine, row => row.name)
  mine.sorted_by(row => urgency(row.outlook, row.answer))
}

view MineScreen() at "/mine" in Shell {
  live current = await Server.lineup.current()
  live mine = mine_by_urgency(@current.rows)

  <title>"My broadcasters"</title>
  <header>
    <hgroup>
      <h1>"My broadcasters"</h1>
      <p>"Those that need a call come first. Open one to record its answer."</p>
    </hgroup>
  </header>
  if @mine.is_empty() {
    <p class="empty">"You aren't any broadcaster's liaison yet. A producer chooses those."</p>
  }
  <div class="cards">
    for row in @mine { <BroadcasterCard row={row}/> }
  </div>
}

view BroadcasterCard(row: Row) {
  <a class="card" href="/broadcasters/{row.id}">
    <div class="row spread"><h2>{row.name}</h2><OutlookBadge outlook={row.outlook}/></div>
    <div class="row spread">
      <span class="muted">{row.country}</span><AnswerStatus answer={row.answer}/>
    </div>
    if (row.ceiling, row.grant, row.margin) is (some(ceiling), some(grant), some(margin))
        and fee_asked(row) is some(fee) {
      <progress
        aria-label="Fee, out of its ceiling"
        class.over={margin < 0}
        max={max(ceiling + grant, 1)}
        value={fee}
      ></progress>
      <p class="row spread">
        <span>"Fee {euros(fee)}"</span><Margin amount={margin}/>
      </p>
      if grant > 0 {
        <p class="muted">"Ceiling {ceiling_and_grant(ceiling, grant)}"</p>
      }
    }
  </a>
}
