// The contest that the support fund's scenes start from. It costs 1,200, and has a fund of 100 and
// no grants. Today the fees are 400, 400, 200, 100 and 100. Without Boreal they would be 600, 300,
// 150 and 150, but Delta can only pay 140. It goes, then Coral and Echo, and then Aurora.
import server/scenarios { wait }
import ../share/position { Answer }
import ../share/terms { Terms }
import ./helpers/contests { Contest, Invitee, set_up }
import ./helpers/requests { recording, resizing }

const invitees = [
  Invitee("Aurora", "Norway", :large, :ann, :confirmed, 900),
  Invitee("Boreal", "Finland", :large, :ann, :wavering, 500),
  Invitee("Coral", "Portugal", :medium, :bo, :confirmed, 320),
  Invitee("Delta", "Romania", :small, :bo, :confirmed, 140),
  Invitee("Echo", "Greece", :small, :ann, :confirmed, 160),
]

pub fn quintet() -> Contest {
  team = set_up(Terms { cost: 1_200 }, invitees)
  _ = team.producer.send(resizing(0, 100))
  team
}

// Gives every broadcaster its answer from above, or else "No answer yet".
pub fn set_counted(team: Contest, is_counted: Bool) {
  for invitee in invitees {
    (liaison, _) = team.liaison(invitee.liaison)
    answer: Answer = if is_counted { invitee.answer } else { :awaiting }
    _ = liaison.send(recording(liaison, team.ids[invitee.name], answer, invitee.ceiling))
  }

  wait(2s)
}
