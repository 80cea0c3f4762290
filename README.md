# Saying the Same Thing

This is a word game about a nervous first date with a computer. You each say a word at the same
moment, such as BEACH and COFFEE. Then you both look for a word between those two, and again, until
you blurt out the same one. At the end you get a napkin sketch of both trails, and a bill that
explains each of your date's words. Have Drinks to play with no score, or Dinner to play for hearts.

## Start it and play

The game is a web page, written in Stet. With Stet and Node 22.15 or later, run this in the
project's folder, and open http://127.0.0.1:8080.

    stet run --watch

Your date is drawn at random, so their name and their words will vary. Here is an evening of Drinks.

1. Type `hon` and press **Say it**. The page answers "That isn't a whole word on tonight's menu. Did
   you mean HONEY?"
2. Type `beach` instead, and press **Say it**. After a count of three, you say BEACH and your date
   says a word of their own, perhaps COFFEE. If they said BEACH too, go to step 5.
3. The card asks what's between the two words. Press a word under "A few ideas", and then
   **Say it**.
4. Carry on until you both say the same word. To stop sooner, press **Call it a night**, and then
   **Get the bill**.
5. The napkin appears. Press **Why those words?** to read the bill, and **Another date** to play
   again.

## The rules and limits

### Saying a word

- There are 321 words, each tagged with places, uses, colors and moods. You can type one, pick an
  idea, press a tag to see the words that have it, or open the whole menu.
- No word from an earlier round may be said again, by either of you, in any course. The ideas and
  the menu leave those out. Any other word is accepted, and a refused one costs nothing.
- Enter completes half a word, and says a whole one. Case, spaces and hyphens don't matter. A
  regular plural or singular will do, unless it's also the beginning of another word. So will CACTI,
  KNIVES, MICE, OASES, OCTOPI, SCARVES, SNOWMEN and WOLVES.
- If you submit half a word, the refusal offers the first unsaid word in the alphabet that it
  begins. If those have all been said, you're told that the first has already been said.
- The twelve ideas are the words that a date with no enthusiasms would like best, in alphabetical
  order. In the first round of Drinks or of a course, they're random, and a reload draws new ones.
- Each button takes its own step and no other, and a double click is one press.

### Your date's word

Your date seals a word before seeing yours, using only earlier rounds, and then says that word. It's
the unsaid word whose tags earn the most points, even if it doesn't link to both of the last two. A
tie goes to the word that's first in the alphabet.

| A tag earns | when it's |
|-|-|
| 4 for a place or a use, 3 for a mood, 2 for a color | a link. That's a tag shared with one of the last two words, and it earns as much again if it's shared with the other. If a word links to both, its best link to each counts three times. |
| 3 | one of your date's enthusiasms. |
| 1 to 4 | been in at least two of your earlier words. It's 1 for two words, and 1 more for each after that. |

Of two links that earn the same, the best is the one that's first in site/src/tags.stet.

The enthusiasms are a place, a use, a color and a mood, which stay secret until the bill comes.
They're drawn afresh for each date from all the tags, so some may repeat by chance.

Your date's smile grows with a round's closeness, which is the share of the two words' tags that
both of them have. HONEY and PANCAKE have 13 tags between them, and the 4 that they share count once
for each word, so 8 of 13 gives 61%. Only a match is 100%, and only no shared tag is 0%. Anything
else is rounded down, and kept from 1% to 99%.

### Drinks and Dinner

A new tab begins with Drinks, and **Another date** keeps your last choice. You can switch, with the
same date and the same sealed word, until the count for your first word begins.

Drinks has free ideas and no limit on rounds. It ends at a match, or if you call it a night or the
words run out. Dinner has these rules.

- The courses are the starter, the main and dessert, in that order. Each ends at a match or its
  sixth miss, and has its own napkin. A course's first round has no last two words, so it has no
  links, but your date learns from all your words in the dinner.
- A course's first ideas are free. After that they're hidden until you press **Ask the waiter**,
  which is charged once and pays for that round only. You can't ask once the count has begun, and
  asking doesn't change the sealed word. Every other way to find a word is free.
- A matched course earns 10 hearts, less 1 for each miss in it and 2 for each round with the waiter,
  but at least 1. Any other course earns none. A match earns just what the card showed before it,
  and hearts that you've earned are never lost.
- The guess comes after dessert, or if you call it a night or the words run out. You choose your
  date's four enthusiasms, and each right one earns 3 hearts. Dinner is over only once you've handed
  in all four. Then the bill comes, with a total out of 42, and nothing changes it.
- The browser keeps your best total for all its tabs. Your first dinner is a new best whatever it
  earns, and a tie isn't one. A bill stops saying "a new best" once another tab has beaten it.

### Leaving and coming back

- You can't change dates until the evening is over. **Call it a night** asks first, and you still
  get the napkin and the bill. Afterward, **Another date** or the guess's question is in view,
  however small the window or long the evening.
- Each tab has its own evening, which goes when the tab is closed. A reload or the Back button
  brings it back as it was, with its sealed word, any ideas that you paid for and any guesses that
  you chose. No step undoes a round, a waiter or a guess that's in, or counts one twice.
- If the evening changes in any way while "Call it a night?" is open, the question closes and ends
  nothing. That can happen if you play on at another address and go Back.

### The napkin and the bill

- The rounds run down the napkin. Its trails are nearer in a closer round, and meet only at a match.
- Under each of their words, a matched one included, your date notes the tag whose lines on the
  receipt add up to the most. A tie goes to the tag that's first in the alphabet, and a small heart
  follows if your date loves it. A word that earned nothing has no note, and nor have yours.
- A note is in your date's pen, and smaller than its word. A screen reader hears it after the word,
  and whether your date loves it.
- At dinner the notes come with the bill, since they'd give the guess away. A napkin between courses
  has none, whether you look at it, hear it or keep it.
- **Keep the napkin** saves an SVG file, with just the notes that you saw. A napkin's buttons are
  above it if one of them leads onward, and otherwise below.
- The bill has a receipt for each round, with every line that each of the two words earned. It also
  gives your word's rank, the runner-up, and what your date would have said with no enthusiasms.
- Every receipt, and dinner's bill, stays on its paper with text of up to 32 pixels in a page from
  320 pixels wide, and with ordinary text from 195. Where that's tight, a line's reason goes under
  its tag.
- The page prints as one column, in a narrow screen's order, with nothing over anything else. A
  napkin of more than about fourteen rounds goes on to another sheet. Your own word's part of a
  receipt is printed if it's open.

### Limits

The owner has settled these.

- The date's secrets don't hold against a cheat. They're in the tab's storage, where they can be
  read or changed, and a copy of the tab has the same date.
- If a save fails, the page says so, and a reload then goes back to an earlier round.
- If an update to the words or the points would have altered a round that's been played, a reload
  begins a new evening, and doesn't say why. A save from before the date's words were kept can't be
  checked for that.
- The ideas are a strong hint, even at Drinks. After the first round, the date's word is among them
  in over 99% of simulated rounds.
- An enthusiasm may be on none of the date's words, and then that guess is mostly luck.
- **Another date** doesn't ask first, so one press discards the napkin and the bill.
- A typed word and its refusal stay on the card when Back brings a changed evening.
- Two tabs that finish in the same instant may race for the best, since browsers have no lock on
  storage. The higher total may then be lost until its bill is reloaded.
- The notes are small on a narrow phone, and the whole menu is cramped on a sideways one.
- Printing with background graphics on puts the list of words in dark ink on a dark page.

## What is proved, and what is only tested

`stet prove` proves these for any way of playing. They're about the game's words and numbers, and
not how the page draws them.

- Your date's word is the one that the rules give, whatever your own word was.
- The page can't swap your date or the sealed word, or switch between Drinks and Dinner after a
  word. It plays only the word that it found in the field. It leaves only once you've agreed, and
  only if the evening still matches its snapshot.
- The code that draws the page is told the same things whatever your date's secrets, until the
  evening is over. It can compare two snapshots, but can't look inside one.
- Another date's enthusiasms come from a new draw, with one of each kind.
- No word is repeated, no other is refused while a round is open, and a refusal changes nothing. The
  ideas after a miss and the words listed by tag are unsaid.
- Half a word never gets "That isn't on tonight's menu", and the right one of its words is chosen.
- Drinks, the courses and Dinner end when they should. The hearts and the waiter's charge are right,
  no step is undone or counted twice, and the higher of two totals is taken as the best.
- A saved evening comes back as it was, and after an update with the same words or not at all.
- The receipts are true and complete, and each note agrees with its receipt. A course's lines add up
  to its hearts, and dividing a dinner into courses loses or misplaces no round.
- Closeness and the spacing of the trails are right, and no round falls off the napkin.

The proofs trust referee.stet, the only file that can reach the evening being played or the
browser's storage. Its live values and three tasks have no claims, so read any change there with
care. The page takes up whatever evening is in storage, as it starts and when you come back to it.
The proofs don't rule out a crash or a hang, and they assume that Stet runs a page as its
experimental model says.

The build checks that no word has a tag twice, and that the words are in order with no name twice.
Everything else is only tested, and in no browser but Chromium.

- Tests read back what the page draws, says and saves as a file, and check what each button does.
  That includes the smile, the hidden ideas and the example above.
- They check recognizing a typed word or its beginning, and saying it after the count.
- They check that two dates with different secrets show the same words, through four rounds of
  Drinks and at dinner up to the guess.
- They check that the snapshot is taken as you're asked to leave, and that the question closes.
- They check that the evening and the best are stored and read again, and when a best is called new.
- They check the collection, which words are the ideas, and that any tag can be an enthusiasm. In
  300 second rounds, the date's answer links to both words.
- They measure that notes are on the paper and clear of other ink at 320 pixels, that receipts fit
  at 32 pairs of a width and a text size, and what's in view after leaving in a dozen windows.
- They read printouts from PDFs, upright on A4 and Letter, for Dinner and for up to 161 rounds.

## For a programmer

    stet test            # runs the tests, some of them in Chromium
    stet test --scripts  # also runs those in test/, on the built site (needs Python 3)
    stet release         # writes the site to site/dist

The code is in site/src. The rules have no vars or views, and start at `evening`. `referee` holds
the evening and your best, `tonight` has the state of your turn, and `app` puts the views together
and has the claims about the whole page. Styles that several views share are in site/style.css.

`price_list` states the table of points a second time, for the claims, so a change goes in both it
and `scoring`. To add a word, add a line to words.txt, and put any irregular plural in `lookup`.

The tests share evenings in helpers.tests, and steps on the page in visits.tests. The scripts in
test/ drive Chromium themselves, since Stet's test tabs can't change the size of text or split a
page into sheets.

The word field and the dialogs are Stet's own, and three other parts were left. extra/data_table
isn't used for the bill or the guess's clues, since each is a short list in a fixed order. The
combobox's MultiSelect isn't used for tags, since a player needs to see them all laid out. The tabs
widget isn't used for Drinks and Dinner, since that's a choice that stays made.
