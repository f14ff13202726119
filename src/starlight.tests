// The contest that most scenes start from. Its figures have been worked out by hand:
//
// - Today the cost of 1,200,000 is divided by a weight of 21, which prices out Fjord. A weight of
//   20 is left, at 60,000 each.
// - Without Boreal it's divided by 17, which prices out Delta as well. Then 14 prices out Echo, and
//   a weight of 12 is left, at 100,000 each.
// - Without Echo it ends at 18, and nobody else leaves.
import ../share/terms { Terms }
import ./helpers/contests { Contest, Invitee, set_up }

const invitees = [
  Invitee("Aurora", "Norway", :major, :ann, :confirmed, 900_000),
  Invitee("Boreal", "Finland", :large, :bo, :wavering, 400_000),
  Invitee("Coral", "Portugal", :large, :bo, :confirmed, 450_000),
  Invitee("Delta", "Romania", :medium, :ann, :confirmed, 140_000),
  Invitee("Echo", "Greece", :medium, :bo, :wavering, 160_000),
  Invitee("Fjord", "Iceland", :small, :ann, :confirmed, 50_000),
  Invitee("Gala", "Malta", :small, :ann, :awaiting, none),
  Invitee("Halo", "Spain", :major, :bo, :declined, 999_000),
]

pub fn starlight() -> Contest {
  set_up(Terms { title: "Starlight", cost: 1_200_000 }, invitees)
}
