// What scenes do on the screen "What if", and what they read from it.
import test_tabs { BrowserTab, css }
import ./contests { Contest }

pub fn open_with_boreal_ticked(team: Contest) -> BrowserTab {
  tab = team.producer.open_tab("/what-if")
  tab.click("Boreal leaves")
  tab
}

pub fn try_grant(tab: BrowserTab, name: Str, amount: Str) {
  tab.type("Another grant for", name)
  tab.click(css("[role=option]"))
  tab.type("Grant to try", amount)
  tab.click("Try this grant")
}

// The heading, how many remain and how many are newly priced out.
pub fn result(tab: BrowserTab) -> (Text, Text, Text) {
  figures = tab.texts(css(".verdict .stats dd"))
  (tab.texts(css(".verdict h2"))[0], figures[0], figures[2])
}

// What the preview says below its figures.
pub fn verdict(tab: BrowserTab) -> List<Text> { tab.texts(css(".verdict p, .verdict li > *")) }

// The window has to be narrow, since the two counts must say the same.
pub fn says_out_of_date(tab: BrowserTab) -> Bool {
  says = tab.has_text(css(".verdict"), "out of date")
  expect tab.has_text(css(".tally"), "out of date") == says
  says
}

// Each tried grant's broadcaster, its saved amount and the one that's tried.
pub fn tried(tab: BrowserTab) -> Text {
  tab.texts(css(".tried li > *")).join(" ").replace("\n", " ")
}

// Whether a colleague's change has stopped "Save these grants".
pub fn is_stopped(tab: BrowserTab) -> Bool {
  tab.texts(css(".form-error")).any(it => it.contains("this has changed since you"))
}

// A test's tab answers no, and so stays if it's asked.
pub fn asks_at_a_link(tab: BrowserTab) -> Bool {
  count = tab.browser_messages().size
  tab.click("Line-up")
  tab.browser_messages()[count..] == ["Leave without saving the grants that you've tried?"]
}
