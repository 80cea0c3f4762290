import test_tabs { css }
import ./helpers { three_courses }
import ./visits { dine, meet_dot }

with test_tabs

test "the words said at drinks are one list, with no heading" {
  expect meet_dot().count(css(".trails > *")) == 0
  tab = meet_dot(said: ["beach", "honey"])
  expect tab.count(css(".trails > *")) == 1
  expect tab.texts(css("[aria-label='Said so far'] .yours")) == ["BEACH", "HONEY"]
}

test "at dinner, each course that has begun has a heading and a list of its own" {
  tab = dine(three_courses[..3])
  expect tab.count(css(".trails > *")) == 4 and tab.texts(css(".trails h3")) == ["Starter", "Main"]
  expect tab.texts(css("[aria-label='Said over the starter'] .yours")) == ["BEACH", "PANCAKE"]
  expect tab.texts(css("[aria-label='Said over the main'] .yours")) == ["MOON"]
}
