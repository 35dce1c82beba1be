// Using a meeting's screen. A test that calls these needs `with test_tabs`.
import test_tabs { BrowserTab, css }
import ../../share/rulings { Standing }
import ./accounts { secretary }
import ./agendas { record_now }

// The members who have this standing on an item, which is counted from 1.
pub fn group(tab: BrowserTab, item: Int, standing: Standing) -> List<Text> {
  tab.texts(css(".item:nth-of-type({item}) .group.{standing.name} li"))
}

pub fn wording_once_recorded(id: Str) -> List<Text> {
  record_now(id)
  secretary().open_tab("/meetings/{id}").texts(css(".wording p"))
}

pub const involved = "Organizations involved"
pub const concerned = "Members it concerns"

// Opens the form for a new item, which is called New.
pub fn new_item_form(id: Str) -> BrowserTab {
  tab = secretary().open_tab("/meetings/{id}")
  tab.click("Add item")
  tab.type("What's to be decided", "New")
  tab
}
