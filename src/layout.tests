// A busy force, for checking that the screens have room for it. It also suits taking pictures.
import test_tabs { css }
import time { Date }
import server/scenarios { TestClient, move_clock }
import ./account { signed_in }
import ./compensation { publish_scale, usual_bands }
import ./dates { february, march }
import ./force { accept, assign, cancel, confirm_taken, owed, report, reverse, send_back }
import ./main { play }
import ./people { invited }

pub data Busy {
  planner: TestClient,
  officer: TestClient,
  long_chain: Text,
  undecided: Text,
  unassigned: Text,
}

pub fn busy_force() -> Busy {
  publish_scale(signed_in("admin"), march(1), usual_bands)
  (planner, officer) = (invited("Priya Nair", :planner).0, invited("Amira Khan").0)
  long_chain = report(
    officer,
    Date.of(2026, 11, 14) else never,
    Date.of(2026, 11, 12) else never,
    "Derby day policing",
  )
  accept(planner, long_chain)
  for day in [8, 22, 3] {
    assign(planner, long_chain, march(day))
    cancel(planner, long_chain, "Crown Court warning")
  }

  assign(planner, long_chain, march(17))
  taken = owed(officer, planner, february(6))
  assign(planner, taken, march(1))
  confirm_taken(officer, taken)
  assign(planner, owed(officer, planner, february(13)), march(2))
  unassigned = owed(officer, planner, february(21))
  undecided = report(officer, march(13), february(26), "Operation Lantern")
  returned = report(officer, march(27), february(26))
  send_back(planner, returned, "The roster has you on earlies that day. Did you mean the 28th?")
  for i, name in ["Tom Reilly", "Grace Okafor", "Dafydd Llewellyn-Featherstonehaugh", "Mei Chen"] {
    colleague = invited(name).0
    assign(planner, owed(colleague, planner, february(1 + i * 6)), march(12 + i / 2 * 7))
    _ = owed(colleague, planner, february(26))
    _ = report(colleague, march(4 + i * 5), march(1))
  }

  move_clock(72h)
  Busy { planner, officer, long_chain, undecided, unassigned }
}

test "no screen is wider than a small phone" with scenarios, test_tabs {
  set_time_limit(2m)
  play(() => {
    Busy { planner, officer, long_chain, undecided, unassigned } = busy_force()
    own_screens: List<Text> = ["/", "/report", "/compensation", "/account", "/claims/{long_chain}"]
    planners_screens: List<Text> = [
      "/desk",
      "/waits",
      "/calendar",
      "/hours",
      "/people",
      "/claims/{undecided}",
      "/claims/{unassigned}",
    ]
    for (person, addresses) in [(officer, own_screens), (planner, planners_screens)] {
      tab = person.open_tab("/")
      tab.resize(360, 740)
      for address in addresses {
        tab.visit(address)
        expect tab.is_visible("My days") and not tab.overflows_horizontally(css("html"))
      }
    }
  })
}

test "an admin's steps, and payroll's list of them, fit a small phone" with scenarios, test_tabs {
  set_time_limit(2m)
  play(() => {
    (long_chain, admin) = (busy_force().long_chain, signed_in("admin"))
    reverse(admin, long_chain, "W".repeat(300))
    tab = admin.open_tab("/hours")
    tab.resize(360, 740)
    expect tab.is_visible("Corrections and reversals")
      and not tab.overflows_horizontally(css("html"))
    tab.visit("/claims/{long_chain}")
    expect not tab.overflows_horizontally(css("html"))
    for button in ["Reverse the last cancellation", "Correct the announcement for Mon 8 Mar 2027"] {
      tab.click(button)
      expect not tab.overflows_horizontally(css("dialog"))
      tab.click("Back")
    }
  })
}

test "recording a day as taken fits a small phone" with scenarios, test_tabs {
  set_time_limit(2m)
  play(() => {
    Busy { planner, unassigned, .. } = busy_force()
    tab = planner.open_tab("/claims/{unassigned}")
    tab.resize(360, 740)
    tab.click("Already taken")
    tab.type("Taken on", "2027-02-24")
    tab.type("Why wasn't it booked?", "W".repeat(300))
    expect not tab.overflows_horizontally(css("dialog"))
    tab.click("Record it")
    expect tab.is_visible("The day has been taken") and not tab.overflows_horizontally(css("html"))
  })
}
