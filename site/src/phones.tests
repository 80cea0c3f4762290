// Every screen and dialog, on a small phone.
import test_tabs { css, wait }
import ./collection { all_words }
import ./helpers { dinner_after }
import ./visits { chosen_plan, dine, guess, leave_drinks, meet_dot, say, score }

with test_tabs

test "every dialog opens with its title on the screen, whichever way a phone is held" {
  set_time_limit(2m)
  (width, height) = each((320, 568), (740, 340))
  tab = meet_dot(said: ["beach"])
  tab.resize(width, height)
  for opener in ["Call it a night", "See the whole menu", "How to play"] {
    tab.click(opener)
    wait(1s)
    title = tab.bounding_box(css("dialog h2"))
    expect tab.bounding_box(css("dialog")).y <= title.y and title.y + title.height <= F64(height)
    tab.press("escape")
    wait(1s)
  }
}

test "every screen fits a small phone" {
  tab = meet_dot(said: ["beach", "ferris wheel"])
  tab.resize(320, 640)
  expect not tab.overflows_horizontally(css("html"))
  tab.click("See the whole menu")
  expect not tab.overflows_horizontally(css("dialog"))
  tab.click("Close")
  leave_drinks(tab)
  expect not tab.overflows_horizontally(css("html"))
}

// Every round is a miss, and the waiter is asked in all that he can be.
fn longest_dinner() -> List<Text> {
  var said = List<Text>()
  for word in all_words.sorted_by(word => -word.name.size) {
    var evening = dinner_after(said)
    evening.move_on()
    evening.say(word) catch _ { continue }
    if not evening.is_matched() { said.push(word.name) }
    if said.size == 18 { break }
  }

  said
}

test "every screen of the longest dinner fits a small phone" {
  set_time_limit(2m)
  said = longest_dinner()
  tab = dine(said[..17], waiter_at: List.filled_by(17, at => at))
  tab.resize(320, 640)
  expect score(tab) == "Rounds left 1 A match earns 1 Hearts so far 0"
  expect not tab.overflows_horizontally(css("html"))
  say(tab, said[17])
  expect not tab.overflows_horizontally(css("html"))
  tab.click("On to the guess")
  expect tab.count(css(".clues li")) == 18 and not tab.overflows_horizontally(css("html"))
  guess(tab, [:fairground, :storytelling, :purple, :mysterious])
  expect tab.count(css(".receipt")) == 18 and not tab.overflows_horizontally(css("html"))
  expect not tab.overflows_horizontally(css(".dinner-bill"))
  tab.click("Another date")
  expect chosen_plan(tab) == ["Dinner"] and not tab.overflows_horizontally(css("html"))
}
