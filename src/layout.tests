// These measure the screens in a real browser, at a laptop's width and a phone's.
import test_tabs { BrowserTab, css }
import server/scenarios { TestClient }
import ./coat { Visit }
import ./main { play }
import ./visits { visit, with_biscuit }

with scenarios, test_tabs

fn open_at(reader: TestClient, address: Str, width: Int) -> BrowserTab {
  tab = reader.open_tab(address)
  tab.resize(width, 900)
  tab
}

fn with_matted_biscuit(note: Str) -> (TestClient, TestClient, Text) {
  with_biscuit([visit(145, :tangled, :teddy), Visit { ..visit(70, :matted, :teddy), note }])
}

test "the board shows all of a warning" {
  play(() => {
    van = open_at(with_matted_biscuit("").0, "/", each(1_280, 390))
    expect van.texts(css(".time-left")) == ["Has matted after 10 weeks 5 days"]
    expect not van.overflows_horizontally(css(".time-left"))
  })
}

test "a note's long word doesn't widen the history" {
  play(() => {
    (gail, _, id) = with_matted_biscuit("w".repeat(200))
    van = open_at(gail, "/dogs/{id}", each(1_280, 390))
    expect van.bounding_box(css(".history table")).width <= van.bounding_box(css(".history")).width
    expect not van.overflows_horizontally(css("html, .history :is(table, td)"))
  })
}
