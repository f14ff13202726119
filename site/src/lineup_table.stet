// Every invited broadcaster, to sort, filter and search.
import icons { Icon }
import extra/data_table { column, FilterOption, Query }
import ../../share/broadcaster { Band }
import ../../share/position { Answer, Outlook }
import ../../src/lineup { Row }
import ./figures { AnswerStatus, ceiling_and_grant, euros, Margin, OutlookBadge }

fn option(value: Str, label: Str) -> FilterOption { FilterOption { value, label } }

pub view LineupTable(rows: List<Row>, query: Query, on.query: Query) {
  live columns = [
    column("name", "Broadcaster", also_shows: ["country"]),
    column("band", "Size", options: Band.all.map(it => option(it.name, it.label))),
    column("liaison", "Liaison", filter: true, cell_class: "wide-only"),
    column("answer", "Answer", options: Answer.all.map(it => option(it.name, it.label))),
    column(
      "outlook",
      "Outlook",
      options: Outlook.all.map(it => option(it.name, it.label)),
      cell_class: "card-top",
    ),
    column("fee", "Fee"),
    column("ceiling", "Ceiling"),
    column("margin", "Margin"),
  ]
  live table = data_table.table(
    rows,
    row => row.id,
    @columns,
    query,
    default_sort: "outlook,-band,name",
    on.query: on.query(value),
  )

  <div class="stack">
    <data_table.Toolbar table={@table}>
      <a class="button" href="/fees.csv" rel="external">
        <Icon name={icons.download}/>"Download fees"
      </a>
    </data_table.Toolbar>
    <data_table.Table table={@table} label="Broadcasters" cell={LineupCell}/>
  </div>
}

view LineupCell(row: Row, field: Text) {
  match field {
    "name" => {
      <a class="row-link" href="/broadcasters/{row.id}"><strong>{row.name}</strong></a>
      <span class="muted">" {row.country}"</span>
    }
    "band" => "{row.band.label}"
    "liaison" => <span class.muted={not row.is_mine}>{row.liaison}</span>
    "answer" => <AnswerStatus answer={row.answer}/>
    "outlook" => <OutlookBadge outlook={row.outlook}/>
    "fee" => if row.fee is some(fee) { <strong>{euros(fee)}</strong> }
    "ceiling" => <Ceiling row={row}/>
    else => if row.margin is some(margin) { <Margin amount={margin}/> }
  }
}

view Ceiling(row: Row) {
  if row.ceiling is some(ceiling) and row.grant is some(grant) {
    {ceiling_and_grant(ceiling, grant)}
  } else if row.answer.is_counted {
    <span class="muted"><Icon name={icons.lock}/>" Private"</span>
  }
}
