# Reviews

## 2027-01-09, at 1d127a7

One small bug was found, in where the page scrolls to. No word, receipt, note or score was wrong.

### What was tried

All of it was on the built site, in Chromium. No other browser, real phone or screen reader was used.

- 24 random evenings, 221 rounds in all, with reloads, the waiter and leaving early. The date's words,
  the ideas, closeness, hearts, the best, every receipt and every note agreed with a separate model
  of README.md's rules.
- All 321 words in the field, and plurals, half words, tags, odd characters and 5,000 letters.
- A held Enter, double clicks and taps on a word that covers the waiter, and dialogs opened during
  the count.
- Back and Forward between two copies of the page, with and without the browser's page cache. Full
  storage, a save cut short, a save without the date's words, and two tabs finishing at once.
- A first-round match, and a 161-round evening, whose bill reloads in under a second. A kept napkin
  opened by itself, and Call it a night in twelve sizes of window.

### Bug

**In a window that's narrow and short, Call it a night scrolls past the napkin's buttons.** The date
is Dot, who loves cafe, waking, black and busy.

- **Input.** At Drinks, in a window of 800 by 600, play the ticket's case 7: BEACH, HONEY, LION, SUN,
  TRUMPET, CROWN, DOG, CAT, HORSE, COW, PIG, SHEEP, MOON and OWL. Scroll to the top, and press Call it
  a night and Get the bill. On a phone held sideways, 844 by 390, BEACH and HONEY are enough.
- **The right answer.** Another date, Keep the napkin and Why those words? are in view, as they are
  at 1280 by 800 and 390 by 664. The ticket names only 1280 by 800, but it moved them above the
  napkin so that the page wouldn't look like a dead end.
- **What it did.** The page scrolls itself to the middle of the napkin, and no button is on the
  screen. They're 353 pixels above it at 800 by 600, and 123 at 844 by 390. Scrolling up finds them,
  and nothing is lost. It also happens at 667 by 375 and 640 by 400, and at 320 by 454 with the
  fourteen rounds.
- **At dinner too.** At 844 by 390, play BEACH and PANCAKE, then MOON, OWL and CHESS, then CAT, DOG,
  HORSE, COW and PIG. Call it a night, and go to the guess. Hand in my guess is in view, but the
  question and all but the bottom edge of the four choices are above the screen.

### For the owner to decide

These aren't counted as bugs. The limits that README.md gives as settled aren't repeated.

- **Should a napkin that's kept between courses go without its notes?** It has none, though the
  ticket asks for them "at Drinks and Dinner alike". The bill's copy has them. This is README.md's
  open question.
- **Should Call it a night's question close if the evening has changed?** Leave it open, load the
  page again at another address in the same tab, finish there and press Another date. Go Back, and
  it's still open. Agreeing ends the new date before its first word.
- **Should irregular plurals be understood?** KNIVES, WOLVES and MICE get "That isn't on tonight's
  menu" and no suggestion, though KNIFE, WOLF and MOUSE are on it. It costs no round.
- **Is the race for the best total acceptable?** README.md names it. With two guesses handed in at
  the same millisecond, for 12 and 9, both tabs showed a best of 9 in four tries of eight. One player
  could hardly do that by hand.
- **Are the notes big enough on a phone?** At 320 pixels wide, they're about 5 pixels high.
