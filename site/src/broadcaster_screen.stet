// One broadcaster: where it stands, and what has been recorded about it.
import calls
import icons { Icon }
import router
import widgets/dialog
import ../../share/broadcaster { Broadcaster }
import ../../share/position { Position }
import ../../src/account
import ../../src/answers
import ../../src/broadcasters { Removal }
import ../../src/lineup { Row }
import ./answer_form { AnswerForm, History }
import ./broadcaster_dialogs { EditDialog }
import ./figures { euros, fee_asked, Margin, Stat }
import ./grant_dialog { GrantDialog }
import ./layout { Shell }

view BroadcasterScreen(id: Text) at "/broadcasters/{id}" in Shell {
  live dossier = await Server.answers.dossier(id)
  live is_producer = await Server.account.is_producer()
  live row = @dossier.row

  <title>{@row.label}</title>
  <header>
    <hgroup>
      <h1>{@row.name}</h1>
      <p>"{@row.country} · {@row.band.label} · Liaison: {@row.liaison}"</p>
    </hgroup>
    if @is_producer and @dossier.history is some(entries) {
      <ProducerButtons row={@row} details={@dossier.details} answer_count={entries.size}/>
    }
  </header>
  <Standing row={@row}/>
  if @dossier.history is some(entries) {
    <div class="with-aside">
      if @row.is_mine {
        <AnswerForm id={id} saved={entries.first()?.position else Position {}}/>
      }
      <History entries={entries}/>
    </div>
  } else {
    <p class="empty">
      <Icon name={icons.lock}/>
      "Only its liaison and the producers can see its ceiling, its notes and any grant."
    </p>
  }
}

view Standing(row: Row) {
  <dl class="stats">
    <Stat label="Answer" figure={row.answer.label}>
      match row.outlook {
        :remains => "Remains in the contest"
        :priced_out => <span class="danger">"Priced out"</span>
        :not_counted => "Doesn't share the cost"
      }
    </Stat>
    if row.fee is some(fee) {
      <Stat label="Fee" figure={euros(fee)}>"On today's answers"</Stat>
    } else if fee_asked(row) is some(fee) {
      <Stat label="Fee" figure={euros(fee)}>"If it joined those who remain"</Stat>
    }
    if (row.ceiling, row.grant, row.margin) is (some(ceiling), some(grant), some(margin)) {
      <Stat label="Ceiling" figure={euros(ceiling)}>
        <Margin amount={margin}/>
        if grant > 0 { ", with its {euros(grant)} grant" }
      </Stat>
    }
    if row.grant is some(grant) {
      <Stat label="Grant" figure={euros(grant)}>
        if row.fee is none {
          "Nothing is drawn on it today"
        } else {
          "The most that the fund will pay"
        }
      </Stat>
    }
    if row.pays_itself is some(own) and row.fund_pays is some(drawn) {
      <Stat label="Pays itself" figure={euros(own)}>"Its fee, up to its ceiling"</Stat>
      <Stat label="The fund pays" figure={euros(drawn)}>"The rest of its fee"</Stat>
    }
  </dl>
}

view ProducerButtons(row: Row, details: Broadcaster, answer_count: Int) {
  live decision = calls.deciding_on(Removal { id: row.id, name: row.name, answer_count })
  var is_editing = false
  var is_granting = false

  <div class="row">
    if row.outlook is :remains {
      <a class="button" href="/what-if?leaving={row.id}">
        <Icon name={icons.git_fork}/>"What if it leaves?"
      </a>
    }
    <button on.click={@is_granting = true}><Icon name={icons.hand_coins}/>"Set grant"</button>
    <button on.click={@is_editing = true}><Icon name={icons.pencil}/>"Edit"</button>
    <button
      class="ghost"
      on.click={
        detail = "Its answers and notes will be deleted for good. If it has withdrawn, have its liaison record that instead."
        if await dialog.confirm(
          "Remove {row.label}?",
          detail,
          accept: "Remove it",
          is_destructive: true,
        ) {
          await Server.broadcasters.remove(@decision.seen)
          router.replace("/")
        }
      }
    >
      <Icon name={icons.trash}/>"Remove"
    </button>
  </div>
  if @is_editing {
    <EditDialog id={row.id} label={row.label} details={details} on.close={@is_editing = false}/>
  }
  if @is_granting { <GrantDialog row={row} on.close={@is_granting = false}/> }
}
