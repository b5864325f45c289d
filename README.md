# Comets Before Their Colors

You have forty young goldfish, ten weeks of summer, and room for six adults. Each fish hides a
pattern of red and white under bronze, which clears at a pace it has from its parents. Wait to see
the colors, and crowding stunts them all. Thin the pond early, and your best fish may grow up next
door.

Each week:

1. **Feed them.** Flakes never run out. There are three tins each of bloodworms, which suit a roomy
   pond, and of duckweed, which suits a crowded one.
2. **Inspect up to six** in the bowl, by picking a fish in the pond or its card. The card keeps a
   sketch of what you saw.
3. **Mark fish to keep or to offer,** and end the week. The keys I, K and O switch tools, and U undoes.
   They work whenever this summer's pond is showing and no dialog is open, even in the menu of summers.

At summer's end you visit the four neighbors, and see each fish beside the fry that you gave away.
Then you can breed two of your six, or one of them and a borrowed fish, and begin again. The game is
saved in the browser.

    stet run --watch    # serves it at http://127.0.0.1:8080, with Node 22.15 or later
    stet prove          # proves the claims
    stet test           # runs the tests, of which the page's need Chromium
    stet test --scripts # also restarts Chromium's graphics under the built page

It's written in Stet, whose pages are experimental. It has been tried only in Chromium.

## Undo

Undo, or the key U, takes back your latest move, and the page says which. Press it again for the one
before. There's no redo.

- **It takes back this week's meal and marks,** however many there were. "Offer all but keepers" and
  "Take offers back" are one move each, as are "Keep it" and "Offer it" in the bowl.
- **Once a move is undone,** your marks, your tins and the forecast are exactly as they were before
  it. The tool in hand doesn't change, and the game is saved.
- **It passes over** a click that was refused or changed nothing, and looks in the bowl, which stay
  spent and keep their sketches. However you use it, the fish get one meal a week, and you get six
  looks a week at most.
- **It stops at** the end of a week, a hatching, Start over, a reload, or a change that another tab
  makes to the game. With nothing to take back, it's disabled, and a line beside it says why.
- **U does nothing while a dialog is open,** or while you're revisiting an earlier summer, where
  there's no Undo button. Otherwise it scrolls that line into view. Held down, it takes back one move.

## Markings

A fish's variety goes by how red it is, and by how many red markings it has. Its skin has 300
patches, each about the size of one scale, and red patches that meet along an edge are one marking.
Flecks of under eight patches don't count as markings, though they do count toward how red it is.
Eight is a spot about three scales across, or nearly 3% of the fish. So red in spots of 66, 10, 7 and
6 patches makes a Two-step, and in spots of 66, 10, 8 and 6 makes Stepping stones.

## Wishes and favors

Each summer, each neighbor wishes for one variety. The table repeats every three summers.

| Summer | Mrs. Akane | Dr. Whitlock | Little Pia | Old Bram |
|-|-|-|-|-|
| 1 | Scarlet | Snow | Two-step | Ember |
| 2 | Ember | Frost | Stepping stones | Snow |
| 3 | Scarlet | Red cap | Frost | Scarlet |

- **A fish is clear** when it has no bronze left. The bowl then names its variety, and so does a
  card whose sketch is clear.
- **Wishes come first** when a week ends. In calling order, each caller whose wish is open takes
  their favorite of the clear, offered fish of that variety. Ordinary turns then start from the first
  caller. Both kinds of gift count toward the week's limit and the forecast. A fish that leaves with
  any bronze grants nothing, and open wishes lapse at summer's end.
- **"Give some away" names each caller's wish** before their taste, while it's open.
- **A granted wish adds 15** to the summer's total. The record lists each finished summer, and marks
  the best total, the earliest in a tie.
- **It also earns a favor,** which keeps until it's spent. One parent of a brood may be any fish, of
  any summer, in the pond of a neighbor who owes you. Hatching spends the favor, and the fish stays
  where it is. Picking one brings its card and "Hatch forty more" into view.
- **A neighbor owes** exactly the wishes that you've granted them, less the parents that they've
  lent, and never fewer than none. Each wish is granted once at most.
- **A game from before there were wishes** carries on, with none granted for the weeks already played.

## The rules that it keeps

The proofs are about the game's rules, and stop short of the page. That each button and key reaches
the right rule is only tested. So is what the page draws, by reading its text and pixels back in
Chromium. A *move* here is a meal, a look, a mark, an Undo, the end of a week or a hatching.

### Every fish hatched is in exactly one pond

A fish records its own pond, so it can't be in two or in none.

- **Proved:** A pond's list has just the fish that name it, and the final ranking has each fish
  once. Every brood, of this summer or an earlier one, has forty fish with different names. No move
  loses or swaps one. Hatching the next brood moves your six to the millpond, and leaves every other
  fish where it is, borrowed or not.
- **Proved:** During a summer, only a fish that's already on offer can leave, and exactly six are
  left at the end. A fish keeps its star unless you pick it, or undo back to before it had one.
- **Proved:** The game is saved only by a move, by opening the page, or by Start over, which waits
  for a yes. A move is refused, and changes nothing, if this summer has changed since you saw it, as
  when another tab has played.
- **Only tested:** That the page lists each fish once, checks each move against what's on the screen,
  saves just what comes of it, and on opening keeps a saved game or saves a new one.
  Two tabs are tested taking turns, and with one missing the other's saves.

### A patch already uncovered always agrees with the adult pattern

- **Proved:** For every fish and week, a patch that isn't bronze has the same color in each later
  week and in the adult. No adult has bronze left, and no move changes a fish's genes. A sketch has
  the colors of the week that it was made in, which is never a week to come.
- **Only tested:** That a first brood begins nearly all bronze, and that a quicker pace clears it
  sooner.
- **Only tested:** That each patch of the body, each side fin and each stripe of the tail is painted
  in its own shade, and that the pond, the bowl and the portraits show the right week. The fins are
  read from the notebook's sketches, which are drawn by the same code as the pond's fish.

### Neighbors choose by what is visible that day

Of each fish, their code is given only the colors that show, its length and its tail.

- **Proved:** Two summers that look alike, with the same wishes open, get the same choices, and
  ending a week moves fish by those choices alone. A fish goes only to one of that week's callers.
  On an ordinary turn, they like it at least as well as any that's left on offer.
- **Proved:** Nothing that shows gives the hidden colors away. Hatch a brood with other patterns,
  and each fry has the same name, length, tail, vigor, pace and bronze. Repaint the fish under their
  bronze, and nothing differs until a repainted patch is uncovered: not how they look, the forecast,
  what a move does, or which wishes are granted.
- **Only tested:** That the luck which gives a fry its pattern is unrelated to the luck which gives
  it the rest, on 8,000 fry. So are each neighbor's taste, who calls in which week, whose turn it is,
  ties, and that the page reads and looks the same whichever colors are hidden.

### A neighbor owes the wishes granted, less the parents lent

A fish records the wish that it granted, and the village records each loan. Favors are worked out
from those.

- **Proved:** A wish is granted only by an offered fish as it leaves, with no bronze, and of the
  variety that its taker wishes for that summer. Each is granted once at most, and never taken back.
  If a fish on offer would grant a caller's open wish, it's granted, unless other wishes took that
  fish or used up the week's limit. Of the fish that would grant it, they take their favorite that
  no other wish took.
- **Proved:** Granting a wish adds one to that neighbor's favors, hatching from their fish takes one
  away, and no other move changes them. They're never below none. Hatching needs one of your six,
  and either another or a fish whose owner owes you.
- **Proved:** A summer's total is its points and 15 for each wish granted. The record has a row for
  each finished summer, and the best is the earliest with the highest total.
- **Only tested:** That the week's limit is a full six, when you have them to spare. Before week 10,
  it's proved only that no more than six go.
- **Only tested:** The table of wishes, which variety a pattern is, that wishes are taken in calling
  order, and that each row of the record has its own summer's points and wishes. So is all that the
  page shows of them, that its forecast goes by this summer's wishes, and that choosing spends nothing.

### Undo puts things back exactly, and gives nothing extra

- **Proved:** The latest move that changed a mark or the meal is the next to be undone. Ending a
  week or hatching leaves nothing to undo. Undoing a move leaves the marks, the tins and the forecast
  as they were before it, whatever else you've done in that tab and week.
- **Proved:** Undo changes nothing but marks and this week's meal, so it keeps every sketch and the
  count of looks left. Each week that's over had one meal, and at most six fish are sketched in a
  week. Another look at one of those six is free.
- **Only tested:** That the page remembers each move, puts back the right one when you press Undo or
  U, and forgets them all on a reload, on Start over and when another tab plays.
- **Only tested:** That the bowl stays shut for a seventh fish, that Undo says what it took back,
  and that an undone meal's crumbs leave the water.

### A repeated press spends nothing through a control that has just come under it

- **Proved:** Nowhere does the page spend a look or hatch a brood, which is how a favor is spent,
  without asking whether the press has strayed, and being told that it hasn't.
- **Only tested:** Which presses have strayed, and which do nothing at all, as "Limits" gives them.
  The buttons in view on seven screens and dialogs are each tapped twice, at a phone's size.

### A saved game can always be played on

- **Checked whenever a saved game is read, and proved of every move:** It has the forty fish of each
  brood, and one meal for each week that's over. It's within the limits on tins, sketches and gifts.
  Each fish is from 43 to 59 mm long, plus at most 15 for each week gone by. One that has left went
  in an earlier week, to a neighbor who called then. No wish was granted twice, and nobody has lent
  more than they owed. A later brood's parents are two of last summer's six, or one of those and one
  that names the latest lender.
- **Proved:** In any game that passes that check, no move panics, nor does working out the crowding
  or judging and ranking a brood, and there's always a way to end the week.
- **Not checked:** A save isn't replayed, so one that was edited within those limits is believed.
  That goes for which fish granted a wish, and for a borrowed parent's name and genes.
- **Only tested:** That a game reads back as it was saved, that one from before the wishes carries
  on, and that the verdict's totals, the record and drawing don't panic.
- **Only tested:** That what the page says of a save that can't be read is true, and that one is
  discarded only after a yes to a question that says so. Drawn runs of damage, full storage, moves,
  reloads and Start over are checked against what's stored.

### The rest

Proved: when feeding, inspecting, marking and breeding are allowed or refused, and what each changes.
A brood is hatched from the two fish that you chose, and each fry has a pace within 25 of their
exact average, a tail within 20 and a vigor within 1. No fish shrinks, a pond over 100% full has a
lower growth rate, a score is from 0 to 100, and the ranking runs from the highest score down.

Only tested: that a click in the pond goes to the fish that's named, that picking a fish again takes
its mark away, the figures for crowding and growth, how a pattern is inherited and named, the
verdict's totals, swimming, and fitting a phone. Generated summers are compared, move by move, with
a plain model that has its own figures, tastes, turns and Undo. The scenery has only been looked at.

When the browser restarts its graphics, every picture is drawn again as soon as it can be. That's
only tested too, by `test/graphics.mjs`, which crashes Chromium's GPU process.
`slow/graphics.mjs` does so in the bowl, the Guide and the tour, and has to be run by hand.

## What the brief left open

- Two neighbors call each week, and take up to six fish between them. All four call in the tenth
  week, which can't end until all but six are on offer. They never leave you fewer than six.
- Of two fish that look the same, a neighbor takes the one whose name comes first.
- An offer that nobody takes lapses when the week ends.
- The crowding that's shown is for the pond as it will be once this week's gifts have gone.
- A fish that you give away grows from then on as it would on flakes in a roomy pond.
- Adults stop growing. The slider on the tour winds back a fish's bronze and tail, but not its size.
- Names differ within a brood, but a fry may have the name of a parent.
- A neighbor who calls this week is shown as calling "this week", until the week ends.
- This summer joins the record as soon as it ends, and its favors can be spent on the very next brood.
- Fish to borrow are shown one neighbor and one brood at a time. Picking a second replaces the first.
- Each brood begins with Inspect in hand.
- The first brood's parents belong to a breeder elsewhere, and have no pond in the village.
- A pond shows one brood at a time, so in the third summer the millpond holds twelve and shows six.
- A new game is saved as soon as it opens.

## Limits

- After you tap or click a fish to borrow, "End the week", "End the summer" or "Hatch forty more", a
  second press in the same place within a second does nothing, even if you meant it. The same place
  is within 24 pixels. Presses elsewhere, and keys, work at once.
- After a press on something that then goes away, such as a dialog, a second press in the same place
  within a second won't open the bowl or hatch a brood. Anything else works at once. The browser
  doesn't say where a menu's list was pressed, so for a second after that, any place counts. The pond
  is one control, so a second tap there can catch a fish that the first one missed.
- A saved game that can't be read is set aside, without asking, and gives way to a new one. The page
  says so, and keeps the text under "comets.unread", or that key with a number, but has no way to
  bring it back.
- If there's no room to set it aside, the page says that instead, for as long as it's so. The text
  stays where it was, and nothing is saved until there's room, or until you say yes to Start over,
  which discards it. Any other tab that was open then has to be reloaded before it can save.
- A brood may have no fish that can grant a wish.
- Visiting an earlier summer forgets the parents that you've chosen.
- In a very short window, the bowl can open scrolled down.
- A save doesn't resist editing. One that's within the limits is believed, and the hidden patterns
  can be read from it.
- The game is in the browser's plain storage. A browser that's killed can lose a minute of moves, and
  of two tabs that save within a few milliseconds, one may lose a move. It's full after some 350
  summers, and the page then says that it can't save.
- A page from before the wishes, as in a tab that was never reloaded, forgets wishes and loans when
  it saves, and can't read a game whose brood has a borrowed parent.

## The code

- `site/src/rules/` is the game and its claims, with no vars or views. Start at `summer.stet`.
  Wishes are in `neighbors.stet`, favors in `village.stet`, and totals in `record.stet`.
  What Undo can take back is in `history.stet`.
  The proofs about hidden colors are in `secrecy.stet`, and the plain model is `model.tests`.
- `site/src/scene/` moves and paints the fish, the ponds and the bowl. It's never given a fish's genes.
- `site/src/views/` has the screens, and `site/src/game.stet` has the saved state.
  `views/presses.stet` deals with repeated presses.

The page uses Stet's look, icons, dialog, toasts, tabs, tooltips and shortcuts, and extra/data_table
for the record. The fish and the wishes aren't in tables, since they're pictures to compare.
Undo doesn't use toasts, which piled up over its own button on a phone. Nor does it use extra/undo,
which brings back a whole value, and would give back the looks too. The line about a save that can't
be set aside isn't a toast either, since it has to stay for just as long as it's true.

The record's table brings one opt-out, markup.attribute_text, which `stet review` reports. The owner
has agreed that it may stay while the record's rows hold only numbers.
