import test_tabs { BrowserTab, css, open_blank_tab }
import ./driver { enter }

with test_tabs

fn shown(tab: BrowserTab) -> (Text, Bool) { (tab.value("Volume"), tab.is_checked("Ears only")) }

test "Volume and Ears only are remembered, in another house too" {
  tab = enter()
  expect shown(tab) == ("85", false)
  tab.type("Volume", "40")
  tab.click("Ears only")
  tab.visit("/?house=9")
  tab.click("Put on headphones and go in")
  expect shown(tab) == ("40", true) and tab.count(css(".meters")) == 0
}

test "settings that can't be read, or a volume that's off the scale, give way to the usual ones" {
  open_blank_tab().store(:local, "settings", each("nonsense", `{"volume":9000}`, `{"volume":-900}`))
  expect shown(enter()) == ("85", false)
}

test "both still work if the browser won't store them" {
  tab = enter()
  tab.set_storage_full(true)
  tab.type("Volume", "40")
  tab.click("Ears only")
  expect shown(tab) == ("40", true) and tab.count(css(".meters")) == 0
  expect tab.stored(:local, "settings") is none and not tab.screen().contains("save")
}
