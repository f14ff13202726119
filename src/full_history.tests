// What a history still takes once it's full. trio.tests has the contest.
import calls { Edit }
import test_tabs { css }
import server/scenarios { kill, start }
import ../share/position { Answer, Position }
import ./answers
import ./helpers/contests { Contest }
import ./helpers/requests { positions, recording }
import ./lineup
import ./main { play }
import ./trio { trio }
import ./what_if

with scenarios, test_tabs

// Brings Aurora's history to 1,000 answers, of which the last is `answer` at 300.
fn fill_history(team: Contest, answer: Answer) {
  var saved = positions(team.ann, team.ids["Aurora"])[0]
  for left in reverse 0..999 {
    change = Edit.of(saved, Position { answer, ceiling: 300 + left })
    saved = team.ann.send(Server.answers.record(team.ids["Aurora"], change))
  }
}

fn is_refused(team: Contest, answer: Answer, ceiling: Int, note: Str = "") -> Bool {
  reply = team.ann.post_call(recording(team.ann, team.ids["Aurora"], answer, ceiling, note))
  reply.status() == 400 and reply.contains("history is full")
}

test "a full history takes a withdrawal, and then nothing more" {
  set_time_limit(2m)
  play(() => {
    team = trio()
    fill_history(team, :confirmed)
    earlier = positions(team.ann, team.ids["Aurora"])
    expect earlier.size == 1_000
    expect is_refused(team, :confirmed, 299) and is_refused(team, :awaiting, 300)

    tab = team.ann.open_tab("/broadcasters/{team.ids["Aurora"]}")
    tab.click(css("label", text: "Declined"))
    tab.click("Record answer")
    expect tab.is_visible("The answer has been recorded.")
    tab.close()
    expect team.producer.send(Server.lineup.current()).rows.map(row => row.outlook)
      == [:not_counted, :priced_out, :priced_out]
    expect team.producer.send(Server.what_if.preview([], none, none)).rounds[0].map(it => it.fee)
      == [150, 150]

    kill()
    start([])
    expect is_refused(team, :confirmed, 300) and is_refused(team, :declined, 300, note: "Sorry")
    expect positions(team.ann, team.ids["Aurora"])
      == [Position { answer: :declined, ceiling: 300 }] + earlier
  })
}

test "a full history that ends in a withdrawal takes no other" {
  set_time_limit(2m)
  play(() => {
    team = trio()
    fill_history(team, :declined)
    expect is_refused(team, :declined, 300, note: "Sorry")
    expect positions(team.ann, team.ids["Aurora"]).size == 1_000
  })
}
