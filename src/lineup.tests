import test_tabs
import server/scenarios { anonymous }
import ./account { joined }
import ./main { play }

with scenarios

test "a new contest has no broadcasters, and a visitor can't look" with test_tabs {
  play(() => {
    expect joined("ann").open_tab("/").is_visible("No broadcasters have been invited yet.")
    expect anonymous().send(Server.lineup.current()) fails e and e.kind is :signed_out
  })
}
