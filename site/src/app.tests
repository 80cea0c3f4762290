import test_tabs { css, open_tab, wait }

test "a word is said after the count, and can't be said again" with test_tabs {
  tab = open_tab("/")
  tab.type("Your word", "beach")
  tab.click("Say it")
  expect tab.texts(css(".trail .yours")) == []
  wait(2s)
  expect tab.texts(css(".trail .yours")) == ["BEACH"]
  tab.type("Your word", "Beaches")
  tab.click("Say it")
  expect tab.is_visible("BEACH has already been said. Think of something new.")
}
