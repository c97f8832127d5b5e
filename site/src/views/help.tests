import test_tabs { css, open_tab }

test "the help opens and closes" with test_tabs {
  tab = open_tab("/")
  tab.click("How it works")
  expect tab.is_visible("Who goes off")
  if each(true, false) { tab.click("Got it") } else { tab.press("escape") }
  expect tab.count(css("dialog")) == 0
}

test "the help explains the mark on a bar" with test_tabs {
  tab = open_tab("/")
  tab.click("How it works")
  expect tab.has_text(
    css("dialog"),
    "A “!” under a bar means that more water in that hour would worsen the shortfall",
  )
}

test "the help explains the lock" with test_tabs {
  tab = open_tab("/")
  tab.click("How it works")
  expect tab.is_visible("Lock the hours that have passed")
  for control in ["“Lock before”", "“Changes”", "“Unlock”"] {
    expect tab.has_text(css("dialog"), control)
  }
}

test "the help mentions the buttons that move the water" with test_tabs {
  tab = open_tab("/")
  tab.click("How it works")
  expect tab.has_text(css("dialog"), "“Earlier” and “Later” move the water by an hour")
}
