# Saying the Same Thing

A word game about a nervous first date with a computer. You each say a word at the same moment,
say BEACH and COFFEE. Then you both look for a word between those two, and again, until you blurt
out the same one. Your date's smile shows how close each attempt came. At the end you get a napkin
sketch of both trails, and a bill that itemizes why your date said each word. That's Drinks. Stay for
Dinner, and there are three courses, a score, and a guess at what your date loves.

It's written in Stet, and drawn in HTML and SVG. Stet's pages are experimental, and this one has
been tried only in Chromium.

    stet run --watch     # serves it at http://127.0.0.1:8080 (needs Node 22.15 or later)
    stet test            # runs the tests, some of them in Chromium
    stet test --scripts  # also runs those in test/, on the built site (needs Python 3)
    stet prove           # proves the claims
    stet release         # writes the site to site/dist

## Limits

The owner has settled these.

- **The date's secrets don't hold against a cheat.** The enthusiasms are in the tab's storage, where
  they can be read or changed, and a copy of the tab has the same date. If a save fails, the page
  says so, and a reload then goes back to an earlier round.
- **Drinks keeps its free ideas,** though after the first round the date's word is among the twelve
  in over 99% of simulated rounds.
- **The highest score wins,** even if that word doesn't link to both of the last two.
- **An update may drop an evening.** If a change to the words or the points would have altered a
  round that's been played, a reload begins a new evening, and doesn't say why.
- **Another date doesn't ask first.** One press discards the napkin and the bill.
- **A course's napkin has no notes until the guess is in,** since they'd give its answers away.
- **An enthusiasm may be on none of the date's words,** and then that guess is mostly luck.
- **Two tabs that finish in the same instant may race for the best.** Browsers have no lock on
  storage, so the higher total may be lost until its bill is reloaded.
- **The notes are small on a narrow phone,** and the whole menu is cramped on a sideways one.
- **Printing with background graphics on** puts the list of words in dark ink on a dark page.
- **A typed word and its refusal stay on the card** when Back brings a changed evening.

## How to play

Type a word or pick one, and press **Say it**. Enter completes half a word, and says a whole one. A
regular plural or singular will do, unless it's also the beginning of another word. So will CACTI,
KNIVES, MICE, OASES, OCTOPI, SCARVES, SNOWMEN and WOLVES.

If the text that you submit names no word but begins some, it's refused with "That isn't a whole word
on tonight's menu. Did you mean HONEY?", naming the first unsaid one in the alphabet. If they've all
been said, you're told that the first has already been said. Case, spaces and hyphens don't matter.
A refused word costs nothing.

There are 321 words, each tagged with places, uses, colors and moods. Press a tag to see the words
that have it, or open the whole menu. The twelve ideas on the card are the words that a date with no
enthusiasms would like best, in alphabetical order. In the first round they're random.

Until the first word, you can switch between **Drinks** and **Dinner**, with the same date. A new tab
begins with Drinks, and **Another date** keeps your last choice.

At Drinks there's no limit on rounds, and no score. **Call it a night** ends the evening without a
match, and you still get the napkin and the bill. **Keep the napkin** saves it as an SVG file. Each
tab has its own evening, which outlasts a reload and goes when the tab is closed. The Back button
never undoes a round.

Once you've called it a night, **Another date** is in view, or at dinner the guess's question, however
small the window or long the evening. If the evening changes in any way while "Call it a night?" is
open, as it can if you play on at another address and go Back, the question closes and ends nothing.

All of every receipt, and of dinner's bill, is on its paper with text of up to 32 pixels in a page
from 320 pixels wide, and with ordinary text from 195. Where that's tight, a line's reason goes under
its tag.

The page prints as one column, in a narrow screen's order, with nothing over anything else. A napkin
of more than about fourteen rounds goes on to another sheet. Your own word's part of a receipt is
printed if it's open.

### Dinner

- **There are three courses:** starter, main and dessert. Each ends at a match or its sixth miss, and
  has its own napkin. A course's first round has no last two words, so links earn nothing there.
  Your date learns from all your words in the dinner, and none from an earlier course may be said.
- **The waiter** has the ideas. In a course's first round they're random and free, and a reload draws
  new ones. After that they're hidden until you press **Ask the waiter**, which pays for that round
  only. Typing, browsing by tag and the whole menu are free. Once the count has begun, it's too late
  to ask, or to switch to Drinks.
- **A matched course earns 10 hearts,** less 1 for each miss in it and 2 for each round with the
  waiter, but at least 1. Any other course earns none.
- **The guess** comes after dessert, or when you call it a night. Choose your date's place, use, color
  and mood, and hand in all four. Each right one earns 3 hearts. Only then does the bill come, with
  a total out of 42.
- **Your best** total is kept in the browser, for all its tabs. A dinner counts once its guess is in.
  Your first is a new best whatever it earns, and a tie isn't one. A bill stops saying "a new best"
  once another tab has beaten it.
- A reload or the Back button brings a dinner back where it was, with any ideas that were paid for
  and any guesses that were chosen.

### The napkin's notes

- **Under each of their words,** a matched one included, your date jots the tag that earned it the
  most, adding up all of that tag's lines on the receipt. A tie goes to the tag that's first in the
  alphabet. A small heart follows if your date loves it. A word that earned nothing has no note, and
  nor have yours.
- **At dinner, the notes come with the bill.** A napkin between courses has none, whether you look at
  it, hear it or keep it.
- A note is in your date's pen, and smaller than its word. A screen reader hears it after the word,
  and whether your date loves it. A napkin that you keep has just the notes that you saw.
- A napkin's buttons are above it if one of them leads onward. On dinner's bill, where there's only
  **Keep the napkin**, that's below.

## How your date thinks

Your date says the unsaid word whose tags earn the most points. A tie goes to the word that's first
in the alphabet.

| A tag earns | when it's |
|-|-|
| 4 for a place or a use, 3 for a mood, 2 for a color | shared with one of the last two words, if they're from this course, and as much again if it's shared with the other. If a word links to both, its best link to each counts three times. |
| 3 | one of your date's enthusiasms. Those are a place, a use, a color and a mood, drawn at random for each evening. |
| 1 to 4 | been in at least two of your earlier words. It's 1 for two words, and 1 more for each after that. |

Of two links that earn the same, the best is the one that's first in tags.stet.

The closeness of a round is the share of the two words' tags that both of them have.

## The rules, and how they're kept

These are proved, for any way of playing. The proofs are about the game's words and numbers, and how
the page draws them is only tested.

- **The date commits first.** The date says the word that it sealed before yours was given, so
  whatever you had said, it would have said the same. That's the unsaid word with the highest score,
  going only by the earlier rounds and its enthusiasms, with ties by the alphabet. Switching between
  Drinks and Dinner, or asking the waiter, leaves the sealed word as it was.
- **The page keeps the date to its word.** It can't swap your date for another while the evening
  lasts. It plays a round only with the word that it found in the field, and calls it a night only
  once you've agreed. The choice of Drinks or Dinner is fixed after the first word.
- **Calling it a night ends nothing if the evening has changed** in any way since the page took a
  snapshot of it. That the snapshot is taken as you're asked, and that the question closes by itself,
  are only tested.
- **A saved evening comes back as it was,** with its sealed word, and a dinner's course, waiter and
  guess. After an update to the collection, it comes back with the words that you both said, or not
  at all.
- **The code that draws the page is told no secret.** If the same words have been said and you've
  taken the same steps, it's told the same things, whatever your date's enthusiasms and sealed word.
  That lasts until the evening is over, which at dinner is when your guess is in. A dinner has no
  total until then. It can also tell whether the evening has changed between two snapshots, but the
  compiler doesn't let it look inside one.
- **Another date has its own enthusiasms.** They come from a new draw of one place, one use, one
  color and one mood, which may repeat some of the last date's by chance.
- **No word from an earlier round is said again,** by either of you, in any course. Any other word
  from the collection is accepted while a round is open, and a refused word changes nothing. The
  ideas after a miss and the words listed by tag leave out those that have been said. Recognizing
  the word that you typed is only tested, and so is the wording of a refusal.
- **Half a word never gets "That isn't on tonight's menu".** The word that's found for it is the first
  unsaid one that it begins, or else the first that's been said. Telling which words your text
  begins, and naming the one that was found, are only tested.
- **A match ends Drinks.** No other word ends it, unless the words run out.
- **Dinner's courses come in order,** and each goes on until its first match or its sixth miss, unless
  you leave or the words run out. Links earn nothing in a course's first round.
- **Your hearts are what the rules give,** for each course and in total, which is from 0 to 42. A
  match earns just what was at stake before it, and a miss takes nothing from the hearts so far. A
  course's lines on the bill add up to its hearts. What each of those lines says is only tested.
- **No step undoes a miss, a waiter or a guess, or counts one twice.** A waiter who's been asked is
  charged once, to that round, and can't be paid when the ideas are free. Dinner is over only once
  all four guesses are handed in, and nothing changes it after that.
- **The receipts are true and complete,** for the date's word and for yours. Each has just the lines
  and points that the table above gives, with "best link" on the best link, and they add up to its
  score. Your rank, the runner-up, and what the date would have said with no enthusiasms are right
  too.
- **Every note agrees with its word's receipt.** It names the tag whose lines add up to the most, with
  ties by the alphabet, and has a heart just when the date loves that tag. Once the bill has come,
  each of the date's words has a note, unless it earned nothing.
- **Closeness is 100% only for a match,** and 0% only when no tag is shared. In between, it's rounded
  down and kept from 1% to 99%. HONEY and PANCAKE have 13 tags between them, and the 4 that they
  share count once for each word, so 8 of 13 gives 61%.
- **The napkin's trails meet only at a match,** and are nearer in a closer round. Each round's two
  points are on the napkin, below those of the round before.

This is where the proofs stop:

- `referee.stet` is trusted. The compiler lets no other file reach the evening that's being played,
  or the browser's storage. But its live values and its three tasks have no claims, so a change there
  could give away a secret or put back an earlier evening. Read any change to that file with care.
- The page takes up whatever evening is in the tab's storage, as it starts and when you come back to
  it.
- A save from before the date's words were kept can't be checked against a changed collection.
- The proofs don't rule out a crash or a hang, and they take it that Stet runs a page as its
  experimental model says.

Building the page checks that no word has a tag twice, and that the collection is in alphabetical
order with no name twice.

These are only tested:

- All that the page draws. The bill and the napkin are read back for each round of a long evening.
- That no screen gives a secret away. Two dates with different secrets have to show the same words in
  the same order, through four rounds of Drinks, and at dinner from the choice to the guess. A napkin
  that's kept before the guess has to be the same file for both.
- That each button takes its own step and no other, so that only **Ask the waiter** calls the waiter,
  and that a double click is one press.
- That the waiter's ideas are hidden until they're paid for.
- That each note is written by its word, read out and in the file that you keep.
- That notes are on the paper and clear of the other ink. That's measured at 320 pixels, for the
  longest word, the longest tag, a sharp swing of the trail and an evening that uses the whole menu.
- That every receipt can be read with large text. That's measured for every word and tag, at 32
  pairs of a width and a size of text.
- That what comes next is in view after you call it a night, for short and long evenings in a dozen
  sizes of window.
- That the page prints whole and in order. That's read from PDFs, upright on A4 and Letter, for
  dinner's screens and for Drinks of up to 161 rounds.
- That the best total is saved, shared between tabs and called new at the right time. Taking the
  higher of two totals is proved.
- That the evening is saved after each change, survives being written as JSON, and is read again
  after a reload or the Back button.
- That the date's answer links to both words, which is tried for the second round alone.
- That a closer round gets a bigger smile, and that any tag can be drawn as an enthusiasm.
- That a word which the field accepts is said after the count.
- Which twelve words are the ideas, that a course's random ones are unsaid, and the words and tags in
  the collection.

## The code

It's all in site/src. The rules have no vars or views: `scoring`, `choosing`, `evening`, `courses`,
`hearts`, `guessing`, `explaining`, `notes`, `seen`, `saved`, `closeness` and `sketch`. `price_list`
states the table above a second time, for the claims, so a change to the points goes in both.
`referee` holds the evening and your best, `tonight` has the state of your turn, and `app` puts the
views together and has the claims about the whole page. To add a word, add a line to words.txt, and
if its plural is irregular, add that to `lookup`.

The scripts in test/ drive Chromium themselves, since Stet's test tabs can't change the size of text
or split a page into sheets.

The word field is Stet's combobox, and the dialogs are Stet's too. Three parts that might have
fitted were left. extra/data_table isn't used for the bill or the guess's clues, since each is a short
list in a fixed order, with nothing to sort, filter or select. The combobox's MultiSelect isn't used
for tags, since a player needs to see the tags laid out to know what there is to choose from. The
tabs widget isn't used for Drinks and Dinner, since that's a choice that stays made, and not two
panels to look through.
