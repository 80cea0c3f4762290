import test_tabs { css }
import ./visits { leave_drinks, meet_dot, say }

with test_tabs

test "the date says what the two words shared, and what it has noticed about you" {
  tab = meet_dot()
  expect tab.has_text(css(".remark"), "I'm Dot.") and tab.count(css(".closeness")) == 0
  say(tab, "beach")
  expect tab.texts(css(".remark")) == ["“BEACH! And I said COFFEE. Well. Opposites attract?”"]
  expect tab.texts(css(".closeness")) == ["Worlds apart · 0% alike"]
  expect tab.count(css(".noticed")) == 0
  say(tab, "coconut")
  expect tab.has_text(css(".remark"), "So we agree on eating and lazy.")
  expect tab.texts(css(".closeness")) == ["Getting warmer · 28% alike"]
  expect tab.attribute(css(".gauge > span"), "style")?.contains("28%") == true
  expect tab.texts(css(".noticed b")) == ["seaside, tropics, lazy"]
  say(tab, "sloth")
  expect tab.texts(css(".noticed b")) == ["tropics, lazy, seaside, resting, brown"]
  leave_drinks(tab)
  expect tab.has_text(css(".remark"), "We never quite said it")
}
