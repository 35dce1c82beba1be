import test_tabs { css }
import server/scenarios
import ./account { secretary }
import ./main { play }

pub fn set_bylaws(wanted: Bylaws) {
  office = secretary()
  _ = office.send(Server.bylaws.update(Edit.of(office.send(Server.bylaws.current()), wanted)))
}

test "the secretary sets the quorum, but not to nobody, and chooses the year"
    with scenarios, test_tabs {
  play(() => {
    tab = secretary().open_tab("/board")
    expect tab.texts(css(".stats dd")) == ["3 members", "January", "December"]
    tab.click("Change the rules")
    tab.type("Quorum", "0")
    tab.click("Save")
    expect tab.is_visible("Enter a whole number, 1 or more.")

    tab.type("Quorum", "4")
    tab.type("The board's year begins in", "April")
    tab.click("Save")
    expect tab.texts(css(".stats dd")) == ["4 members", "April", "March"]
  })
}
