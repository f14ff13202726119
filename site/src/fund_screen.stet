// Where a producer sets the support fund, and sees each grant and what's drawn on it.
import editing { Draft }
import extra/data_table { column, Query }
import widgets/toasts
import ../../share/broadcaster { max_broadcasters }
import ../../src/lineup { Row }
import ../../src/support { Money }
import ./figures { euros, Margin, OutlookBadge, Stat }
import ./grant_dialog { GrantDialog }
import ./layout { AskBeforeLosing, EurosField, Shell }

view FundScreen() at "/fund" in Shell {
  live overview = await Server.support.overview()

  <title>"Support fund"</title>
  <header>
    <hgroup>
      <h1>"Support fund"</h1>
      <p>"This is money outside the cost. It pays the part of a fee that's over a ceiling."</p>
    </hgroup>
  </header>
  <dl class="stats">
    <Stat label="Fund" figure={euros(@overview.size)}>"Only producers see it"</Stat>
    <Stat label="Promised" figure={euros(@overview.promised)}>"In grants, drawn or not"</Stat>
    <Stat label="Free" figure={euros(@overview.free)}>"Left to promise"</Stat>
    <Stat label="Pays today" figure={euros(@overview.paid)}>"For those who remain"</Stat>
  </dl>
  <SizeForm saved={Money { amount: @overview.size }}/>
  if @overview.rows.is_empty() {
    <p class="empty">"There's nobody to give a grant until a broadcaster is on the list."</p>
  } else {
    <GrantTable rows={@overview.rows}/>
  }
}

view SizeForm(saved: Money) {
  var draft = Draft.of(saved)

  <AskBeforeLosing form_id="fund"/>
  <form
    id="fund"
    class="row bottom"
    style.max-width="24rem"
    data-never-store=""
    edits={edit @draft}
    key={1}
    on.submit={
      await Server.support.set_size(form)
      toasts.show("The fund has been saved.", kind: :success)
    }
  >
    <EurosField label="Size of the fund" value={edit @draft.amount} required/>
    <button class="primary">"Save"</button>
  </form>
}

view GrantTable(rows: List<Row>) {
  var query = Query { page_size: max_broadcasters }
  var editing_id: Text? = none
  live columns = [
    column("name", "Broadcaster", also_shows: ["country"]),
    column("outlook", "Outlook", cell_class: "card-top"),
    column("fee", "Fee"),
    column("ceiling", "Ceiling"),
    column("grant", "Grant"),
    column("fund_pays", "Drawn"),
    column("margin", "Margin"),
    data_table.actions_column("Actions", width: 112),
  ]
  live table = data_table.table(
    rows,
    row => row.id,
    @columns,
    @query,
    default_sort: "-grant,margin",
    on.query: @query = value,
  )

  <div class="stack">
    <div class="row spread"><h2>"Grants"</h2><data_table.Search table={@table}/></div>
    <data_table.Table table={@table} label="Grants">
      view cell(row, field) {
        <GrantCell row={row} field={field} on.change={@editing_id = row.id}/>
      }
    </data_table.Table>
  </div>
  if rows.first_where(row => row.id == @editing_id) is some(row) {
    <GrantDialog row={row} on.close={@editing_id = none}/>
  }
}

view GrantCell(row: Row, field: Text, on.change) {
  match field {
    "name" => {
      <a href="/broadcasters/{row.id}"><strong>{row.name}</strong></a>
      <span class="muted">" {row.country}"</span>
    }
    "outlook" => <OutlookBadge outlook={row.outlook}/>
    "fee" => if row.fee is some(fee) { {euros(fee)} }
    "ceiling" => if row.ceiling is some(ceiling) { {euros(ceiling)} }
    "grant" => if row.grant is some(grant) { <strong>{euros(grant)}</strong> }
    "fund_pays" => "{euros(row.fund_pays else 0)}"
    "margin" => if row.margin is some(margin) { <Margin amount={margin}/> }
    else => {
      <button class="small" aria-label="Set grant for {row.label}" on.click={on.change()}>
        "Set grant"
      </button>
    }
  }
}
