// What scenes do on any screen. previews.tests has what's only for "What if".
import test_tabs { BrowserTab, css }
import server/scenarios { wait }

pub fn sign_in_by_form(tab: BrowserTab, name: Str, password: Str) {
  tab.type("Email", "{name}@example.com")
  tab.type("Password", password)
  tab.click("Sign in")
}

// Waits long enough for the page to catch up.
pub fn reconnect(tab: BrowserTab) {
  tab.set_network(:ok)
  wait(40s)
}

// Returns each of a table's rows, with its cells between bars.
pub fn table_rows(tab: BrowserTab) -> List<Text> {
  cells = tab.texts(css("tbody tr > *"))
  var rows = List<Text>()
  for row in cells.chunks(tab.count(css("thead th"))) { rows.push(row.join("|")) }
  rows
}

// Returns each figure with its label, as in "Fee €150".
pub fn stats(tab: BrowserTab) -> List<Text> {
  tab.texts(css(".stats dt, .stats dt + dd")).chunks(2).map(pair => pair.join(" "))
}
