import test_tabs { css }
import server/scenarios
import ./account { secretary }
import ./main { play }

test "organizations are listed by name, and none is listed twice" with scenarios, test_tabs {
  play(() => {
    tab = secretary().open_tab("/")
    for name in ["Oak Bank", "alder Print", " oak  BANK"] {
      tab.type("Name", name)
      tab.click("Add")
    }

    expect tab.is_visible("Oak Bank is already on the list.")
    expect tab.texts(css("li")) == ["alder Print", "Oak Bank"]
  })
}
