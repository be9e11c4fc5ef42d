// Follows the example in README.md, press by press. Change the two together.
import test_tabs { BrowserTab, css, open_tab }
import server/scenarios { checkpoint }
import ./account { mailed_code, signed_in }
import ./dates { february, march }
import ./main { play }
import ./screens { assign_on, sign_in_by_form, table_rows }

with scenarios, test_tabs

// One row of the README's table.
fn figures(tab: BrowserTab) -> Text { tab.texts(css("h1 + p .badge, .stats dd")).join(" | ") }

// Returns Ann's tab.
fn invite_ann(office: BrowserTab) -> BrowserTab {
  since = checkpoint()
  office.click("People")
  office.click("Invite someone")
  office.type("Their name", "Ann")
  office.type("Their email", "ann@example.com")
  office.click("Send the invitation")

  phone = open_tab("/reset#{mailed_code("ann", since)}", browser: "private")
  phone.type("Password", "a-long-password")
  phone.click("Set password")
  phone.click("Sign in with it")
  sign_in_by_form(phone, "ann", "a-long-password")
  phone
}

test "the README's example shows the figures that it gives" {
  play(() => {
    office = signed_in("admin").open_tab("/")
    office.click("set its compensation")
    office.click("Publish")
    phone = invite_ann(office)

    // It's Monday 1 March.
    phone.click("Report a canceled day")
    phone.type("Rest day that was canceled", "{february(28)}")
    phone.type("Announced on", "{february(21)}")
    expect phone.is_visible("That's 7 days' notice, which earns 4 hours.")
    phone.click("Send to the planners")

    office.click(css("nav a[href='/desk']"))
    office.click("Ann")
    office.click("Accept")
    expect figures(office) == "Needs a day | 1 | 1 | 4 | 1"
    assign_on(office, march(2))
    expect figures(office) == "Booked | 1 | 1 | 4 | 1"
    office.click("Cancel this replacement")
    expect office.is_visible("That's 1 day's notice, which earns 8 hours.")
    office.click("Cancel the day")
    expect figures(office) == "Needs a day | 1 | 2 | 12 | 1"
    assign_on(office, march(1))
    expect figures(office) == "Booked | 1 | 2 | 12 | 1"

    phone.click("Sun 28 Feb 2027")
    phone.click("It was taken")
    expect figures(phone) == "Taken | 0 | 2 | 12 | 1"
    office.click("Hours")
    expect table_rows(office) == ["Ann | ann@example.com | 2 | 12"]
  })
}
