import test_tabs { css }
import ./helpers { drinks_after, fourteen_misses }
import ./visits { leave_drinks, meet_dot, say }

with test_tabs

test "the date says what the two words shared, and what it has noticed about you" {
  tab = meet_dot()
  expect tab.has_text(css(".remark"), "I'm Dot.") and tab.count(css(".closeness")) == 0
  say(tab, "beach")
  expect tab.texts(css(".remark")) == ["“BEACH! And I said COFFEE. Well. Opposites attract?”"]
  expect tab.texts(css(".closeness")) == ["Worlds apart · 0% alike"]
  expect tab.count(css(".noticed")) == 0
  say(tab, "coconut")
  expect tab.has_text(css(".remark"), "So we agree on eating and lazy.")
  expect tab.texts(css(".closeness")) == ["Getting warmer · 28% alike"]
  expect tab.attribute(css(".gauge > span"), "style")?.contains("28%") == true
  expect tab.texts(css(".noticed b")) == ["seaside, tropics, lazy"]
  say(tab, "sloth")
  expect tab.texts(css(".noticed b")) == ["tropics, lazy, seaside, resting, brown"]
  leave_drinks(tab)
  expect tab.has_text(css(".remark"), "We never quite said it")
}

test "a close round and a distant one each get their own gauge and remark" {
  tab = meet_dot(said: ["beach"])
  say(tab, "honey")
  expect tab.texts(css(".closeness")) == ["So close · 61% alike"]
  expect tab.texts(css(".remark"))
    == ["“So close! We even had eating, gold and cozy. I may overheat.”"]
  say(tab, "lion")
  expect tab.texts(css(".closeness")) == ["A flicker · 16% alike"]
  expect tab.texts(css(".remark")) == ["“There's gold, at least. Couples have started with less.”"]
}

test "the date names only the six tastes that it's surest of" {
  expect noticed(drinks_after(fourteen_misses).rounds).size == 17
  expect meet_dot(said: fourteen_misses).texts(css(".noticed"))
    == ["Dot thinks you like petting, gold, lazy, farm, cheerful, sky"]
}
