import test_tabs { css, open_tab }
import server/scenarios
import ./account { join_by_form, joined, signed_in }
import ./main { play }

with scenarios

test "an owner joins and adds a dog, which another owner doesn't see" with test_tabs {
  play(() => {
    tab = open_tab("/")
    join_by_form(tab, "ann")
    expect tab.is_visible("No dogs yet")
    tab.click("Add a dog")
    tab.type("Dog's name", " ")
    tab.click("Add dog")
    expect tab.is_visible("Enter a name of up to 40 characters.")
    tab.type("Dog's name", "Biscuit")
    tab.click("Add dog")
    tab.visit("/")
    expect tab.texts(css(".dog-card h2")) == ["Biscuit"]

    expect joined("bo").send(Server.dogs.list()).is_empty()
    expect signed_in("admin").send(Server.dogs.list()).size == 1
  })
}
