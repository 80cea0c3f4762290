# Saying the Same Thing

A word game about a nervous first date with a computer. You each say a word at the same moment,
say BEACH and COFFEE. Then you both look for a word between those two, and again, until you blurt
out the same one. Your date's smile shows how close each attempt came. At the end you get a napkin
sketch of both trails, and a bill that itemizes why your date said each word.

It's written in Stet, and drawn in HTML and SVG. Stet's pages are experimental, and this one has
been tried only in Chromium.

    stet run --watch    # serves it at http://127.0.0.1:8080 (needs Node 22.15 or later)
    stet test           # runs the tests, some of them in Chromium
    stet prove          # proves the claims
    stet release        # writes the site to site/dist

## How to play

Type a word or pick one, and press **Say it**. There are 321 words, each tagged with places, uses,
colors and moods. Press a tag to see the words that have it, or open the whole menu. The twelve
ideas on the card are the words that a date with no enthusiasms would like best, in alphabetical
order. In the first round they're random.

There's no limit on rounds. **Call it a night** ends the evening without a match, and you still get
the napkin and the bill. **Keep the napkin** saves it as an SVG file. Each tab has its own evening,
which outlasts a reload and goes when the tab is closed.

## How your date thinks

Your date says the unsaid word whose tags earn the most points. A tie goes to the word that's first
in the alphabet.

| A tag earns | when it's |
|-|-|
| 4 for a place or a use, 3 for a mood, 2 for a color | shared with one of the last two words, and as much again if it's shared with the other. If a word links to both, its best link to each counts three times. |
| 3 | one of your date's enthusiasms. Those are a place, a use, a color and a mood, drawn at random for each evening. |
| 1 to 4 | been in at least two of your earlier words. It's 1 for two words, and 1 more for each after that. |

The closeness of a round is the share of the two words' tags that both of them have.

## The rules, and how they're kept

These are proved, for any collection of words and any way of playing:

- **The date commits first.** The word that the date says in a round is the one that it had sealed
  before yours was given. Going only by the earlier rounds and its enthusiasms, no unsaid word
  scored more.
- **No word from an earlier round is said again,** by either of you. Any other word from the
  collection is accepted while the evening lasts, and a refused word changes nothing.
- **A match ends the evening.** Saying a word ends it in no other case, unless the words run out.
- **The explanations are true.** The explanation of a round is for the word that the date said, and
  has the points that it was chosen by. They add up to its score, which no unsaid word beats. Each
  line names a tag that the word has, and that tag really is shared with that last word, or an
  enthusiasm, or in that many of your earlier words.
- **Closeness is 100% only for a match,** and otherwise 0% just when no tag is shared. The points
  that the napkin's trails pass through coincide at a match and in no other round.

These are only tested:

- How many points each tag earns, that none is left out, which link is the best, and how ties are
  broken. The date's play is compared with a plain model of the table above.
- That the date's answer links to both words. That's what the scoring favors, and not a rule.
- The percentages between 0 and 100, and that a closer round gets a bigger smile.
- The bill's runners-up and ranks, and what it says the date would have chosen with no enthusiasms.
- All that the page draws, including that it shows nothing of the sealed word or the enthusiasms
  too soon. The enthusiasms are in the tab's storage, so a determined cheat could read them there.
- Finding a word from what's typed, the ideas, reloading, and the collection itself.

## The code

It's all in site/src. The rules have no vars or views: `scoring`, `choosing`, `evening`,
`explaining`, `closeness` and `sketch`. `tonight` has the page's state, and `app` puts the views
together. To add a word, add a line to words.txt.

The word field is Stet's combobox, and the dialogs are Stet's too. Two parts that might have fitted
were left. extra/data_table isn't used for the bill, since a receipt is a short list in a fixed
order, with nothing to sort, filter or select. The combobox's MultiSelect isn't used for tags, since
a player needs to see the tags laid out to know what there is to choose from.
