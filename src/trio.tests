// A contest with two broadcasters of one name. It costs 300, and each of the three pays 100.
import ../share/terms { Terms }
import ./helpers/contests { Contest, Invitee, set_up }

const invitees = [
  Invitee("Aurora", "Norway", :small, :ann, :confirmed, 300),
  Invitee("RTS", "Serbia", :small, :bo, :wavering, 100),
  Invitee("RTS", "Switzerland", :small, :bo, :confirmed, 120),
]

pub fn trio() -> Contest { set_up(Terms { cost: 300 }, invitees) }
