// The first screen: who remains on today's answers, and what each of them pays.
import icons { Icon }
import extra/data_table { Query }
import widgets/toasts
import ../../share/broadcaster { max_broadcasters }
import ../../src/account
import ../../src/lineup { Lineup, Row }
import ./broadcaster_dialogs { AddDialog }
import ./cost_bar { CostBar, Legend, Piece }
import ./figures { euros, some_names, Stat }
import ./layout { Shell }
import ./lineup_table { LineupTable }

view LineupScreen(
  edit search: Text = "",
  edit filter: Text = "",
  edit sort: Text = "",
) at "/" in Shell {
  live current = await Server.lineup.current()
  live is_producer = await Server.account.is_producer()
  var is_adding = false

  // The line-up has been fetched again by now, unless the network failed just after the save.
  fn announce(id: Str) {
    label = @current.rows.first_where(row => row.id == id)?.label else "The broadcaster"
    toasts.show("{label} is on the list.", kind: :success)
  }

  <title>"Line-up"</title>
  <header>
    <hgroup>
      <h1>{@current.terms.title}</h1><p>"Who remains on today's answers, and what they pay."</p>
    </hgroup>
    if @is_producer {
      <button class="primary" on.click={@is_adding = true}>
        <Icon name={icons.plus}/>"Add broadcasters"
      </button>
    }
  </header>
  if @is_adding {
    <AddDialog on.added={announce(value)} on.close={@is_adding = false}/>
  }
  if @current.terms.cost == 0 {
    <p class="alert warning">
      "The production cost hasn't been set yet, so every fee is zero. "
      if @is_producer { <a href="/terms">"Set the cost"</a> }
    </p>
  }
  if @current.rows.is_empty() {
    <p class="empty">"No broadcasters have been invited yet."</p>
  } else {
    <Totals current={@current}/>
    <WhoPays rows={@current.rows}/>
    <LineupTable
      rows={@current.rows}
      query={Query { search: @search, filter: @filter, sort: @sort, page_size: max_broadcasters }}
      on.query={(@search, @filter, @sort) = (value.search, value.filter, value.sort)}
    />
  }
}

view Totals(current: Lineup) {
  live rows = current.rows
  live remaining = @rows.filter(row => row.outlook is :remains)
  live priced_out = @rows.filter(row => row.outlook is :priced_out).map(row => row.label)
  live wavering = @remaining.filter(row => row.answer is :wavering)

  <dl class="stats">
    <Stat label="Production cost" figure={euros(current.terms.cost)}>
      if @remaining.is_empty() {
        <span class="danger">"Nobody to pay it"</span>
      } else {
        "Covered by the fees"
      }
    </Stat>
    <Stat label="Remaining" figure="{@remaining.size} of {@rows.size}">
      "{@rows.count(row => row.answer is :awaiting)} yet to answer, {@rows.count(row => row.answer is :declined)} declined"
    </Stat>
    <Stat label="Priced out" figure="{@priced_out.size}">
      if @priced_out.is_empty() {
        "Nobody is over their ceiling"
      } else {
        {some_names(@priced_out)}
      }
    </Stat>
    <Stat label="In doubt" figure={euros(@wavering.filter_map(row => row.fee).sum())}>
      "From {@wavering.size.with_noun("wavering broadcaster", "wavering broadcasters")}"
    </Stat>
  </dl>
}

fn piece_for(row: Row) -> Piece? {
  Piece {
    id: row.id,
    label: row.label,
    fee: try row.fee,
    tone: if row.answer is :wavering { :wavering } else { :firm },
  }
}

view WhoPays(rows: List<Row>) {
  live pieces = rows.filter_map(piece_for)

  if not @pieces.is_empty() {
    <div class="stack">
      <div class="row spread"><h2>"Who pays"</h2><Legend tones={[:firm, :wavering]}/></div>
      <CostBar id="today" label="Who pays" pieces={@pieces}/>
    </div>
  } else if rows.any(row => row.outlook is :priced_out) {
    <p class="alert danger">
      "Nobody remains. Each departure raised the fees until everyone was priced out."
    </p>
  }
}
