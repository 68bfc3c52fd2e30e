import test_tabs { css, open_blank_tab }
import server/scenarios
import ./helpers { new_owner, set_business, sign_in_by_form, signed_in }
import ./main { play }

with scenarios

test "today is the date in the business's time zone" {
  evening = time.parse("2027-03-01T20:00:00Z") else never
  expect "{Business {}.today(evening)}" == "2027-03-01"
  expect "{Business { time_zone: "Australia/Sydney" }.today(evening)}" == "2027-03-02"
}

test "a groomer sets up her business, and owners see its name" with test_tabs {
  play(() => {
    gail = signed_in("admin")
    tab = gail.open_tab("/settings")
    tab.type("Business name", "Suds on Wheels")
    tab.type("Time zone", "Europe/London")
    tab.type("Teddy, 19 mm", "-1")
    tab.click("Save settings")
    expect tab.is_visible("Enter an amount from 0 to 9,999.")
    tab.type("Teddy, 19 mm", "12.50")
    expect tab.value("Minutes of travel between stops") == "15"
    tab.type("Minutes of travel between stops", "121")
    tab.click("Save settings")
    expect tab.is_visible("Choose from 0 to 120 minutes.")
    tab.type("Minutes of travel between stops", "120")
    tab.click("Save settings")

    expect gail.send(Server.business.settings()) == Business {
      name: "Suds on Wheels",
      time_zone: "Europe/London",
      extras: Extras { teddy: 12.50 },
      travel_minutes: 120,
    }

    expect new_owner("ann").open_tab("/").texts(css(".brand")) == ["Suds on Wheels"]
  })
}

test "an owner can't change the settings, and nobody can save a time zone that doesn't exist" {
  play(() => {
    expect set_business(new_owner("ann"), Business { name: "Mine" }) fails e
      and e.message == "Only a groomer can change the settings."
    expect set_business(signed_in("admin"), Business { time_zone: "Mars/Olympus" }) fails e
      and e.message == "Choose a time zone from the list."
  })
}

test "the settings suggest the groomer's own time zone, and are closed to owners" with test_tabs {
  play(() => {
    gail = signed_in("admin")
    tab = open_blank_tab()
    tab.set_time_zone("America/New_York")
    tab.visit("/")
    sign_in_by_form(tab, "admin", "a-password")
    tab.click("set your time zone")
    tab.click("Save settings")
    expect gail.send(Server.business.settings()).time_zone == "America/New_York"
    expect new_owner("ann")
      .open_tab("/settings")
      .is_visible("Only a groomer can change the settings.")
  })
}
