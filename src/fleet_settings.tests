import test_tabs
import time
import server/scenarios { kill, start }
import ../share/opening { Weekday }
import ./helpers { joined, sign_in_by_form, signed_in }
import ./main { play }

with scenarios

test "a manager changes the settings, and is told of each mistake" with test_tabs {
  play(() => {
    manager = signed_in("admin")
    tab = manager.open_tab("/settings")
    tab.type("Days to look ahead", "91")
    tab.click("Save")
    expect tab.is_visible("Enter a whole number of days, from 0 to 90.")
    tab.type("Days to look ahead", "30")
    tab.type("Time zone", "new york")
    tab.click("Save")
    expect tab.is_visible("Choose a time zone from the list.")
    tab.type("Time zone", "new yor")
    tab.click("America/New_York")
    tab.click("Save")
    expect manager.send(Server.fleet_settings.get())
      == Settings { look_ahead: 30, zone: "America/New_York" }
  })
}

test "a manager says how many vans may be booked on one day" with test_tabs {
  play(() => {
    manager = signed_in("admin")
    tab = manager.open_tab("/settings")
    expect tab.value("Vans booked on one day") == "1"
    for typed in ["0", "100", "99"] {
      tab.type("Vans booked on one day", typed)
      tab.press("enter")
      expect tab.is_visible("Enter a whole number of vans, from 1 to 99.") == (typed != "99")
    }

    expect manager.send(Server.fleet_settings.get()) == Settings { vans_per_day: 99 }
  })
}

const seven_refused = "Leave at least one day open, so that visits can be proposed for it."

test "a manager shuts six days but not seven, and that lasts through a restart" with test_tabs {
  play(() => {
    manager = signed_in("admin")
    tab = manager.open_tab("/settings")
    expect Weekday.all.all(day => not tab.is_checked(day.label))
    six = Weekday.all.filter(day => day != :thursday)
    for day in six { tab.click(day.label) }
    tab.click("Save")
    tab.click("Thursday")
    tab.click("Save")
    expect tab.is_visible(seven_refused)

    kill()
    start([])
    expect manager.send(Server.fleet_settings.get()) == Settings { shut_days: six }
    reopened = manager.open_tab("/settings")
    for day in six { reopened.click(day.label) }
    reopened.click("Save")
    expect manager.send(Server.fleet_settings.get()) == Settings {}
  })
}

test "the server refuses all seven days too, if the form is bypassed" {
  play(() => {
    manager = signed_in("admin")
    six = Settings { shut_days: Weekday.all.filter(day => day != :thursday) }
    call = Server.fleet_settings.update(Edit.of(Settings {}, six))
    reply = manager.post(call.path, call.body.replace(`"friday"`, `"thursday","friday"`))
    expect 400 <= reply.status() < 500 and reply.contains(seven_refused)
    expect manager.send(Server.fleet_settings.get()) == Settings {}
  })
}

test "the fleet's day begins at its own midnight, in summer and winter" {
  (zone, midnight, date) = each(
    ("America/Chicago", "2027-03-14T06:00:00Z", "2027-03-14"),
    ("America/Chicago", "2027-03-15T05:00:00Z", "2027-03-15"),
    ("Asia/Kolkata", "2027-12-31T18:30:00Z", "2028-01-01"),
  )

  (settings, now) = (Settings { zone }, time.parse(midnight) else never)
  expect "{settings.today(now)}" == date
  expect settings.today(now - 1s).plus_days(1) == settings.today(now)
}

test "a driver can't change the settings" {
  play(() => {
    change =
      Edit.of(Settings {}, each(Settings { look_ahead: 0 }, Settings { shut_days: [:sunday] }))
    expect joined("ann").send(Server.fleet_settings.update(change)) fails e and e.kind is :forbidden
  })
}

test "a new fleet is offered its manager's time zone" with test_tabs {
  play(() => {
    manager = signed_in("admin")
    tab = test_tabs.open_blank_tab()
    tab.set_time_zone("America/Chicago")
    tab.visit("/")
    sign_in_by_form(tab, "admin", "a-password")
    tab.click("Use America/Chicago")
    expect manager.send(Server.fleet_settings.get()).zone == "America/Chicago"
    expect not tab.is_visible("Use America/Chicago")
  })
}
