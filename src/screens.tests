// Ways for a scene to read a screen, and to fill in the forms that several test files use.
import test_tabs { BrowserTab, css }
import time { Date }
import server/scenarios { TestClient, becomes_true }
import ../share/days

// Returns the cells of each row in the screen's table.
pub fn table_rows(tab: BrowserTab) -> List<Text> {
  tab.texts(css("tbody td")).chunks(tab.count(css("thead th"))).map(cells => cells.join(" | "))
}

// Closes its tab again, since a test can only have 32 open.
pub fn texts_at(person: TestClient, address: Str, selector: Str) -> List<Text> {
  tab = person.open_tab(address)
  texts = tab.texts(css(selector))
  tab.close()
  texts
}

// Waits for someone else's step to show, with no reload.
pub fn sees(tab: BrowserTab, text: Str) -> Bool { becomes_true(15s, () => tab.is_visible(text)) }

pub fn sign_in_by_form(tab: BrowserTab, name: Str, password: Str) {
  tab.type("Email", "{name}@example.com")
  tab.type("Password", password)
  tab.click("Sign in")
}

pub fn assign_on(tab: BrowserTab, day: Date) {
  tab.click(days.long(day))
  tab.click("Assign {days.long(day)}")
}

pub fn fill_in_already_taken(tab: BrowserTab, day: Date, why: Str) {
  tab.click("Already taken")
  tab.type("Taken on", "{day}")
  tab.type("Why wasn't it booked?", why)
}
