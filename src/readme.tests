// Follows the example in README.md, word for word. Change the two together.
import test_tabs { css, open_tab, role }
import server/scenarios
import ./helpers { sign_in_by_form }
import ./main { play }

test "the README's example shows the gaps, the costs and the limit that it says"
    with scenarios, test_tabs {
  play(() => {
    tab = open_tab("/")
    sign_in_by_form(tab, "admin", "a-password")
    tab.click("Add a dog")
    tab.type("Owner", "Admin (admin@example.com)")
    tab.type("Dog's name", "Biscuit")
    for step in ["Add dog", "Set price"] { tab.click(step) }
    tab.type("Price of a visit, in USD", "80")
    tab.click("Save price")
    for (date, arrival, length) in [
      ("2025-01-06", "Tangled", "Short, 6 mm"),
      ("2025-03-03", "Tangle-free", "Teddy, 19 mm"),
      ("2025-04-14", "Tangle-free", "Teddy, 19 mm"),
    ] {
      tab.click("Record a visit")
      tab.type("Date of visit", date)
      for answer in [arrival, length] { tab.click(role(:radio, answer)) }
      tab.click("Save visit")
    }

    expect tab.texts(css(".offer-short :is(strong, .cost small)"))
      == ["8 weeks", "$560 a year", "7 visits at $80"]
    expect tab.texts(css(".offer-teddy :is(strong, .cost small)"))
      == ["6 weeks", "$720 a year", "9 visits at $80"]
    expect tab.texts(css(".unknown small")) == List.filled(3, Text("Not tried yet"))
    expect tab.texts(css(".today dd")).last() == "May 26, 2025"
    tab.click("Dogs")
    expect tab.texts(css(".board .badge")) == ["Past the limit"]
  })
}
