import test_tabs { css }
import server/scenarios { anonymous }
import ./account { joined }
import ./dates { february, march }
import ./main { play }

test "an officer reports a canceled day, and only they have it" with scenarios, test_tabs {
  play(() => {
    (ann, bo) = (joined("ann"), joined("bo"))
    tab = ann.open_tab("/")
    tab.type("Rest day that was canceled", "2027-03-06")
    tab.type("Announced on", "2027-02-26")
    tab.click("Send to the planners")
    expect tab.texts(css("li")) == ["Sat 6 Mar 2027"]
    expect bo.send(Server.reporting.mine()).is_empty()
    expect anonymous().send(Server.reporting.report(march(6), february(26), "")) fails e
      and e.kind is :signed_out
  })
}
