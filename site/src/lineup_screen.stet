// The first screen: every invited broadcaster.
import ../../src/lineup
import ./layout { Shell }

view LineupScreen() at "/" in Shell {
  live current = await Server.lineup.current()

  <title>"Line-up"</title>
  <h1>"Line-up"</h1>
  if @current.rows.is_empty() {
    <p class="empty">"No broadcasters have been invited yet."</p>
  }
  <ul class="list">
    for row in @current.rows { <li>"{row.name}, {row.country}"</li> }
  </ul>
}
