# Reviews

## 2027-01-09, at 1d127a7

One small bug was found, in where the page scrolls to. No word, receipt, note or score was wrong.

### What was tried

All of it was on the built site, in Chromium. No other browser, real phone or screen reader was used.

- 24 random evenings, 221 rounds in all, with reloads, the waiter and leaving early. The date's words,
  the ideas, closeness, hearts, the best, every receipt and every note agreed with a separate model
  of README.md's rules.
- All 321 words in the field, and plurals, half words, tags, odd characters and 5,000 letters.
- A held Enter, double clicks and taps on a word that covers the waiter, and dialogs opened during
  the count.
- Back and Forward between two copies of the page, with and without the browser's page cache. Full
  storage, a save cut short, a save without the date's words, and two tabs finishing at once.
- A first-round match, and a 161-round evening, whose bill reloads in under a second. A kept napkin
  opened by itself, and Call it a night in twelve sizes of window.

### Bug

**In a window that's narrow and short, Call it a night scrolls past the napkin's buttons.** The date
is Dot, who loves cafe, waking, black and busy.

- **Input.** At Drinks, in a window of 800 by 600, play the ticket's case 7: BEACH, HONEY, LION, SUN,
  TRUMPET, CROWN, DOG, CAT, HORSE, COW, PIG, SHEEP, MOON and OWL. Scroll to the top, and press Call it
  a night and Get the bill. On a phone held sideways, 844 by 390, BEACH and HONEY are enough.
- **The right answer.** Another date, Keep the napkin and Why those words? are in view, as they are
  at 1280 by 800 and 390 by 664. The ticket names only 1280 by 800, but it moved them above the
  napkin so that the page wouldn't look like a dead end.
- **What it did.** The page scrolls itself to the middle of the napkin, and no button is on the
  screen. They're 353 pixels above it at 800 by 600, and 123 at 844 by 390. Scrolling up finds them,
  and nothing is lost. It also happens at 667 by 375 and 640 by 400, and at 320 by 454 with the
  fourteen rounds.
- **At dinner too.** At 844 by 390, play BEACH and PANCAKE, then MOON, OWL and CHESS, then CAT, DOG,
  HORSE, COW and PIG. Call it a night, and go to the guess. Hand in my guess is in view, but the
  question and all but the bottom edge of the four choices are above the screen.

### For the owner to decide

These aren't counted as bugs. The limits that README.md gives as settled aren't repeated.

- **Should a napkin that's kept between courses go without its notes?** It has none, though the
  ticket asks for them "at Drinks and Dinner alike". The bill's copy has them. This is README.md's
  open question.
- **Should Call it a night's question close if the evening has changed?** Leave it open, load the
  page again at another address in the same tab, finish there and press Another date. Go Back, and
  it's still open. Agreeing ends the new date before its first word.
- **Should irregular plurals be understood?** KNIVES, WOLVES and MICE get "That isn't on tonight's
  menu" and no suggestion, though KNIFE, WOLF and MOUSE are on it. It costs no round.
- **Is the race for the best total acceptable?** README.md names it. With two guesses handed in at
  the same millisecond, for 12 and 9, both tabs showed a best of 9 in four tries of eight. One player
  could hardly do that by hand.
- **Are the notes big enough on a phone?** At 320 pixels wide, they're about 5 pixels high.

## 2027-01-09, a second look, at ff035c1

The code is the same as above, so that review's bug and questions still stand. This one looked where
that one didn't, and found two small bugs, both in how the end of an evening is laid out. Nothing was
lost, and the date never said a wrong word.

### What was tried

All of it was on the built site, in Chromium. Touch, text sizes and composed typing were emulated, and
printing was to a PDF. No other browser, real phone or screen reader was used.

- 3,500 random presses and keys over 25 dates, with a shortened count and 59 reloads. No round was
  undone, no date was swapped, and the date's words agreed with a separate model of the rules.
- 150 napkins of random dates, 1,360 rounds in all, with long words and sharp swings of the trails. No
  writing left the paper or touched a trail, and no note touched other writing. The three napkins
  that were kept from one bill each had their own course and notes.
- The keyboard and focus through a dinner, composed typing, and the arrows and Undo around the count.
  Double taps and clicks on the buttons that end a course or an evening, in six sizes of window.
- Storage that's blocked, or cleared during play, a damaged best, and switching tabs after a failed
  save. A tab that's hidden, frozen or reloaded during the count, and Back to a guess that has changed.
- Seven screens at twelve widths from 320 to 1920 pixels, with ordinary and large text. Forced colors,
  a dark theme, and printing.

### Bugs

The date is Dot, who loves cafe, waking, black and busy, except where another is given.

**1. With large text on a phone, a receipt's points are cut off, and 12 reads as 1.**

- **Input.** On a phone that's 390 pixels wide, double the browser's text size, to 32 pixels. At
  Drinks, play TELEVISION and BEACH, call it a night, and read the receipt for NEWSPAPER.
- **The right answer.** Each line's points and the total can be read, as they can at the ordinary
  size. SPEC.md has every choice explained by the tags that earned it the highest score.
- **What it did.** The whole column of points is past the paper's right edge, and what's past the edge
  isn't drawn, so scrolling sideways doesn't find it. The line "cafe, best link to COFFEE" shows 1
  for 12, and the lines around it show nothing. It's cut off too with ordinary text in a page that's
  195 pixels wide, which is that phone at 200% zoom.
- **With smaller text too.** At 360 pixels wide, text of 24 pixels is enough if a long tag meets a
  long word. With a date who loves fairground, storytelling, purple and mysterious, play FERRIS WHEEL,
  LOVE LETTER, FIRE ENGINE, PHOTOGRAPH and TELEVISION, and read the last receipt.

**2. Printing the end of Drinks puts the bill on top of the napkin.**

- **Input.** At Drinks, play the ticket's case 2: BEACH, HONEY, LION, SUN, TRUMPET and BELL. Print the
  page on A4, upright, with the browser's other settings left alone. BEACH and PANCAKE on Letter do
  it too.
- **The right answer.** The napkin, and then the bill, as on the screen. Nothing promises printing,
  but it's the one way to keep the receipts, and no owner would want one drawn over the other.
- **What it did.** On page 2, the list of words said covers the napkin's fourth round. "The bill,
  please" and the enthusiasms are written across the heart, and the first receipt hides BELL's note
  and the caption. Keep the napkin isn't affected.

### For the owner to decide

These aren't counted as bugs.

- **Should half a word be told that it isn't on the menu?** Type HON and press Say it, and the answer
  is "That isn't on tonight's menu", though Enter would have completed HONEY. Once COFFEE has been
  said, COFF and Enter get that answer too, though the list has just shown "coffee already said". It
  costs no round.
- **Is it fair that some enthusiasms never show?** The model played 3,000 full dinners, opening each
  course at random and then choosing among the twelve ideas. In 44%, one or more of the four was on
  none of the date's words, so that guess was mostly luck. The card calls a course's first word the
  best clue, and on average it is, but dessert's had none of the four in 20%.
- **Is the whole menu usable on a small phone held sideways?** At 667 by 320, it shows one row of tags
  and a row and a half of words. Both scroll.
