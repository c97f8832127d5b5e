import test_tabs { css, open_tab }

with test_tabs

test "the page opens on a shortage, and an ordinary day has none" {
  tab = open_tab("/")
  expect tab.texts(css("#short")) == ["30 min"] and tab.count(css("rect.short")) == 1
  tab.click("Scenarios")
  tab.click("Ordinary day")
  expect tab.texts(css(".totals dd")) == ["0", "person-hours", "0 min", "every period is covered"]
  expect tab.count(css("rect.off")) == 0 and tab.count(css("rect.served")) == 48
}
