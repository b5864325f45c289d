# Comets Before Their Colors

This is a game for the browser, about raising long-tailed goldfish. You have forty young fish, ten
weeks of summer, and room for six adults. Each fish hides a pattern of red and white under bronze,
which clears slowly. If you wait to see the colors, crowding stunts them all. If you thin the pond
early, your best fish may grow up next door.

## Starting it

The game is written in Stet, and serving it takes Node 22.15 or later. Run this, and then open
http://127.0.0.1:8080.

    stet run --watch

### A first week

The fish and their names differ, but every new game goes like this.

1. Pick the first card below the pond, which lifts that fish into the bowl. Press "Keep it". Its
   card gets a sketch and a star, and the page says "5 looks in the bowl left".
2. Press "Flakes". The page says "There's room for them all to grow."
3. Press "Offer all but keepers". The page says "39 on offer. They'll pick the 6 they like best."
4. Press "End the week". Old Bram and Little Pia each take three fish, and the page says "You have
   34 left." It's now week 2, and your star is the only mark on the cards.

## Playing a summer

Each week you feed the fish, look at a few, mark some to keep or to offer, and end the week. A fish's
bronze clears at a pace that it has from its parents. A color that shows is there for good, and a
fish is *clear* once it has no bronze left, as every adult is.

### Feeding

The fish get one meal a week, and the week can't end without it. A tin lasts for one meal.

| Food | Tins a summer | Growth | Room needed | What it suits |
|-|-|-|-|-|
| Flakes | They never run out | 100% | 100% | Any pond |
| Bloodworms | 3 | 140% | 125% | A roomy pond |
| Duckweed | 3 | 80% | 70% | A crowded pond |

On flakes in a roomy pond, a fish grows by its *vigor*, which is from 8 to 11 mm a week. A fish
needs room by the square of its length, and six of 160 mm just fill the pond. Once the pond is over
100% full, growth is divided by the square of how full it is, so a pond that's 200% full gives a
quarter as much. No fish shrinks, but lost growth is never made up. The forecast shows the pond as
it will be once this week's gifts have gone.

### Looking and marking

You pick a fish in the pond or by its card, and the tool in your hand says what happens. Each brood
begins with Inspect in hand.

- **Inspect** lifts the fish into the bowl, and its card keeps a sketch of what you saw. You can
  look at six fish a week, and another look at one of those six is free. The bowl names the variety
  of a clear fish, and so does a card whose sketch is clear.
- **Keep** gives the fish a star, so that "Offer all but keepers" leaves it out.
- **Offer** lets the neighbors take it. An offer that nobody takes lapses when the week ends.

Picking a fish again with Keep or Offer takes that mark away. The keys I, K and O switch tools, and
U undoes. They work whenever this summer's pond is showing and no dialog is open, even in the menu
of summers.

### Giving fish away

When a week ends, two neighbors call and take up to six of the offered fish between them. All four
call in week 10, which can't end until all but six are on offer, and they then take all but six.
They never leave you fewer than that. A neighbor is shown as calling "this week" until the week ends.

| Weeks | Who calls, in order |
|-|-|
| 1, 5 and 9 | Old Bram, Little Pia |
| 2 and 6 | Mrs. Akane, Dr. Whitlock |
| 3 and 7 | Little Pia, Mrs. Akane |
| 4 and 8 | Dr. Whitlock, Old Bram |
| 10 | Dr. Whitlock, Mrs. Akane, Little Pia, Old Bram |

The callers take turns, and each takes their favorite by what shows that day. Of two fish that suit
their taste equally, they take the one with less bronze, and then the one whose name comes first. A
fish that you give away grows from then on as it would on flakes in a roomy pond.

Each summer, each neighbor also wishes for one variety. The wishes repeat every three summers.

| Neighbor | Taste | Wish in summer 1 | In summer 2 | In summer 3 |
|-|-|-|-|-|
| Mrs. Akane | The most red showing | Scarlet | Ember | Scarlet |
| Dr. Whitlock | The most white showing | Snow | Frost | Red cap |
| Little Pia | The longest tail | Two-step | Stepping stones | Frost |
| Old Bram | The biggest fish | Ember | Snow | Scarlet |

Wishes come first, and "Give some away" names each caller's before their taste while it's open. In
calling order, each caller whose wish is open takes their favorite of the clear, offered fish of that
variety. Ordinary turns then start from the first caller. Both kinds of gift count toward the week's
limit and the forecast. A fish that leaves with any bronze grants nothing. Each wish is granted once
at most, and those that are still open lapse at summer's end.

### Undoing

Undo takes back this week's meal and marks, however many there were, one move at a time and latest
first. The page says which move it took back, and there's no redo. "Offer all but keepers" and "Take
offers back" are one move each, as are "Keep it" and "Offer it" in the bowl.

- Your marks, your tins and the forecast are then exactly as they were before that move. The tool in
  your hand doesn't change.
- Undo passes over a click that was refused or changed nothing. It also passes over looks in the
  bowl, which stay spent and keep their sketches.
- It stops at the end of a week, a hatching, Start over, a reload, or a change that another tab
  makes to the game. With nothing to take back, it's disabled, and a line beside it says why.
- U scrolls that line into view, and takes back just one move if it's held down. While you're
  revisiting an earlier summer, there's no Undo button and U does nothing.

### Scoring

At summer's end every fish is judged, out of 100. It earns up to 50 points for its variety, 30 for
its size and 20 for its tail.

| Variety | Points | Pattern |
|-|-|-|
| Red cap | 50 | One marking, wholly on the head |
| Stepping stones | 45 | Three or more markings, and 20 to 75% red |
| Two-step | 38 | Two markings, and 20 to 75% red |
| Sarasa | 30 | One marking, and 20 to 75% red |
| Ember | 15 | One or more markings, and 76 to 94% red |
| Frost | 15 | One or more markings, and under 20% red |
| Scarlet | 5 | One or more markings, and at least 95% red |
| Snow | 5 | No markings |

A fish is of the first **variety** that fits it. Its skin has 30 rows of 10 patches, each about the
size of one scale, and the first nine rows are its head. Red patches that meet along an edge are one
*marking*. Flecks of under eight patches don't count as markings, though they do count toward how
red it is. Eight is a spot about three scales across, or nearly 3% of the fish. So red in spots of
66, 10, 7 and 6 patches makes a Two-step, and in spots of 66, 10, 8 and 6 makes Stepping stones.

For **size**, it gets a point for each full 2 mm of body over 100 mm, up to 160 mm. Its **tail** is
from 50 to 110% of its body's length, and gets a point for each full 3 over 50. So a Two-step of
140 mm with a tail of 80% scores 38 + 20 + 10, which is 68.

The summer's **total** is the points of your six, and 15 for each wish that you granted. The Record
lists each summer as soon as it ends, and marks the best total, which is the earliest in a tie.

You then tour the neighbors' ponds, and see each fish beside the fry that it was. The tour ranks all
forty from the highest score down, with a fish that you kept ahead in a tie, and tells you how many
of the best six are yours. Adults have stopped growing, and the slider in the bowl winds back a
fish's bronze and tail, but not its size.

### Breeding the next summer

Choose two of your six as parents, and press "Hatch forty more". The six then move to the millpond.
Each fry has a pace within 25 of its parents' exact average, a tail within 20 and a vigor within 1.
Each part of its pattern comes from one parent or the other, or else is new. Names differ within a
brood, but a fry may have the name of a parent. The first brood's parents belong to a breeder
elsewhere, and have no pond in the village.

A granted wish also earns a *favor*, which you can spend on the very next brood or keep for as long
as you like. A neighbor owes exactly the wishes that you've granted them, less the parents that
they've lent. One of the two parents may be any fish, of any summer, in the pond of a neighbor who
owes you. Hatching spends the favor, and the fish stays where it is.

Fish to borrow are shown one neighbor and one brood at a time. Picking one brings its card and "Hatch
forty more" into view, and picking a second replaces the first.

The menu at the top revisits earlier summers. A pond shows one brood at a time, so in the third
summer the millpond holds twelve and shows six.

### Saving

The game is saved in the browser as soon as it opens, and after every *move*. A move is a meal, a
look, a mark, an Undo, the end of a week or a hatching. It's refused, and changes nothing, if this
summer has changed since you saw it, as when another tab has played. Start over empties every pond,
and waits for a yes first.

A game from before there were wishes carries on, with none granted for the weeks already played. A
saved game is read only if all of this is true of it:

- It has the forty fish of each brood, and one meal for each week that's over.
- It's within the limits on tins, sketches and gifts.
- Each fish is from 43 to 59 mm long, plus at most 15 for each week gone by.
- A fish that has left went in an earlier week, to a neighbor who called then.
- No wish was granted twice, and nobody has lent more than they owed.
- A later brood's parents are two of last summer's six, or one of those and one that names the
  latest lender.

One that can't be read is set aside, without asking, and gives way to a new game. The page says so,
and keeps the text under "comets.unread", or that key with a number. If there's no room to set it
aside, the page says that instead, for as long as it's so. The text then stays where it was, and
nothing is saved until there's room, or until you say yes to Start over, which discards it.

## What is proved, and what is only tested

    stet prove          # proves the claims
    stet test           # runs the tests, of which the page's need Chromium
    stet test --scripts # also restarts Chromium's graphics under the built page

The proofs are about the game's rules, and nearly all stop short of the page. That each button and
key reaches the right rule is only tested. So is what the page draws, by reading its text and pixels
back in Chromium. Generated summers are also compared, move by move, with a plain model that has its
own figures, tastes, turns and Undo.

### Every fish hatched is in exactly one pond

A fish records its own pond, so it can't be in two or in none.

- **It's proved** that a pond's list has just the fish that name it, and that the final ranking has
  each fish once. Every brood, of this summer or an earlier one, has forty fish with different
  names, and no move loses or swaps one. Hatching moves only your six, and leaves every other fish
  where it is, borrowed or not.
- **It's proved** that during a summer only a fish that's already on offer can leave, and that
  exactly six are left at the end. A fish keeps its star unless you pick it, or undo back to before
  it had one.
- **It's proved** that only a move, opening the page or a yes to Start over saves the game, and that
  a move on a summer that has changed is refused.
- **It's only tested** that the page lists each fish once, checks each move against what's on the
  screen, saves just what comes of it, and on opening keeps a saved game or saves a new one. Two
  tabs are tested taking turns, and with one missing the other's saves.

### A patch already uncovered always agrees with the adult pattern

- **It's proved** for every fish and week that a patch that isn't bronze has the same color in each
  later week and in the adult, that adults are clear, and that no move changes a fish's genes. A
  sketch has the colors of the week that it was made in, which is never a week to come.
- **It's only tested** that a first brood begins nearly all bronze, and that a quicker pace clears
  it sooner.
- **It's only tested** that each patch of the body, each side fin and each stripe of the tail is
  painted in its own shade, and that the pond, the bowl and the portraits show the right week. The
  fins are read from the cards' sketches, which are drawn by the same code as the pond's fish.

### Neighbors choose by what is visible that day

Of each fish, their code is given only the colors that show, its length and its tail.

- **It's proved** that two summers that look alike, with the same wishes open, get the same choices,
  and that ending a week moves fish by those choices alone. A fish goes only to one of that week's
  callers. On an ordinary turn, they like it at least as well as any that's left on offer.
- **It's proved** that nothing that shows gives the hidden colors away. Hatch a brood with other
  patterns, and each fry has the same name, length, tail, vigor, pace and bronze. Repaint the fish
  under their bronze, and nothing differs until a repainted patch is uncovered: not how they look,
  the forecast, what a move does, or which wishes are granted.
- **It's only tested,** on 8,000 fry, that the luck which gives a fry its pattern is unrelated to
  the luck which gives it the rest. So are each neighbor's taste, who calls in which week, whose
  turn it is, ties, and that the page reads and looks the same whichever colors are hidden.

### Wishes and favors add up

A fish records the wish that it granted, and the village records each loan. Favors are worked out
from those.

- **It's proved** that a wish is granted only by a clear, offered fish of the right variety as it
  leaves, and is never granted twice or taken back. If a fish on offer would grant a caller's open
  wish, it's granted, unless other wishes took that fish or used up the week's limit. Of the fish
  that would grant it, they take their favorite that no other wish took.
- **It's proved** that granting a wish adds one to that neighbor's favors, that hatching from their
  fish takes one away, and that no other move changes them. They're never below none. Only the pairs
  of parents that the rules allow can hatch a brood.
- **It's proved** that a summer's total follows from its points and its wishes, that the Record has
  a row for each finished summer, and that it finds the right one as the best.
- **It's only tested** that the week's limit is a full six, when you have them to spare. Before week
  10, it's proved only that no more than six go.
- **It's only tested** that the table of wishes is followed, that wishes are taken in calling order,
  and that each row of the Record has its own summer's points and wishes. So is all that the page
  shows of them, that its forecast goes by this summer's wishes, and that choosing spends nothing.

### Undo puts things back exactly, and gives nothing extra

- **It's proved** that the latest move that changed a mark or the meal is the next to be undone, and
  that ending a week or hatching leaves nothing to undo. Undoing a move is exact, whatever else
  you've done in that tab and week.
- **It's proved** that Undo changes nothing but marks and this week's meal. However you use it, it
  gets you no second meal in a week and no seventh look.
- **It's only tested** that the page remembers each move, puts back the right one when you press
  Undo or U, and forgets them all on a reload, on Start over and when another tab plays.
- **It's only tested** that the bowl stays shut for a seventh fish, that Undo says what it took
  back, and that an undone meal's crumbs leave the water.

### A repeated press spends nothing through a control that has just come under it

- **It's proved** that the page never spends a look or hatches a brood, which is how a favor is
  spent, without asking whether the press has strayed, and being told that it hasn't.
- **It's only tested** which presses have strayed, and which do nothing at all, as "Limits" gives
  them. The buttons in view on seven screens and dialogs are each tapped twice, at a phone's size.

### A saved game can always be played on

- **It's proved** that every move keeps the list under "Saving" true, and the list is checked
  whenever a saved game is read.
- **It's proved** that in any game that passes that check, no move panics, nor does working out the
  crowding or judging and ranking a brood, and that there's always a way to end the week.
- **It's only tested** that a game reads back as it was saved, that one from before the wishes
  carries on, and that the verdict's totals, the Record and drawing don't panic.
- **It's only tested** that what the page says of a save that can't be read is true, and that one is
  discarded only after a yes to a question that says so. Drawn runs of damage, full storage, moves,
  reloads and Start over are checked against what's stored.

### The rest

- **It's proved** when feeding, inspecting, marking and breeding are allowed or refused, and what
  each changes, and that another look at a fish in the same week is free. A brood is hatched from the
  two fish that you chose, and takes after them in pace, tail and vigor as closely as the rules say.
  It's also proved that no fish shrinks, that an overfull pond has a lower growth rate, that a score
  is from 0 to 100, and that the ranking is in order of score.
- **It's only tested** that a click in the pond goes to the fish that's named, and that picking a
  fish again takes its mark away. So are the figures for crowding, growth and points, how a pattern
  is inherited, which variety it is, the verdict's totals, swimming, fitting a phone, and the first
  week above. The scenery has only been looked at.
- **It's only tested** that every picture is drawn again, as soon as it can be, when the browser
  restarts its graphics. `test/graphics.mjs` crashes Chromium's GPU process to see.
  `slow/graphics.mjs` does so in the bowl, the Guide and the tour, and has to be run by hand.

## Limits

- Stet's pages are experimental, and this one has been tried only in Chromium.
- After you tap or click a fish to borrow, "End the week", "End the summer" or "Hatch forty more", a
  second press in the same place within a second does nothing, even if you meant it. The same place
  is within 24 pixels. Presses elsewhere, and keys, work at once.
- After a press on something that then goes away, such as a dialog, a second press in the same place
  within a second has *strayed*, and won't open the bowl or hatch a brood. Anything else works at
  once. The browser doesn't say where a menu's list was pressed, so for a second after that, any
  place counts. The pond is one control, so a second tap there can catch a fish that the first missed.
- A brood may have no fish that can grant a wish.
- Visiting an earlier summer forgets the parents that you've chosen.
- In a very short window, the bowl can open scrolled down.
- The page has no way to bring back a save that it has set aside. When Start over discards one that
  there was no room for, any other tab that was open has to be reloaded before it can save.
- A save doesn't resist editing, and the hidden patterns can be read from it. It isn't replayed, so
  one that passes the check is believed. That goes for which fish granted a wish, and for a borrowed
  parent's name and genes.
- The game is in the browser's plain storage. A browser that's killed can lose a minute of moves, and
  of two tabs that save within a few milliseconds, one may lose a move. It's full after some 350
  summers, and the page then says that it can't save.
- A page from before the wishes, as in a tab that was never reloaded, forgets wishes and loans when
  it saves, and can't read a game whose brood has a borrowed parent.

## Where the code is

The code is in `site/src/`, and a file's tests are beside it.

- `rules/` is the game and its claims, with no vars or views. Start at `summer.stet`, which has a
  summer's moves, and whose other parts are in `summer/`. Wishes are in `neighbors.stet`, favors and
  breeding in `village.stet`, points in `judging.stet`, totals in `record.stet`, and what Undo can
  take back in `history.stet`.
- `rules/guarantees/` has the functions that exist only to be proved, and `rules/model.tests` is the
  plain model. They, the claims and the spec functions have their own copies of rules and figures on
  purpose, so keep those apart from the code that they check.
- `game.stet` plays each move on the saved game, and `rescue.stet` deals with one that can't be read.
- `app.stet` is the page, and `views/` has its screens. There, `keys.stet` hears the keyboard, and
  `presses.stet` deals with repeated presses.
- `scene/` moves and paints the fish, the ponds and the bowl. It's never given a fish's genes.
- `testing/` has what the tests share. `samples.tests` makes fish and games, and `keeper.tests` opens
  the page, plays it and reads it back.

The page uses Stet's look, icons, dialog, toasts, tabs, tooltips and shortcuts, and extra/data_table
for the Record. The fish and the wishes aren't in tables, since they're pictures to compare. Undo
doesn't use extra/undo, which would give back the looks too, or toasts, which would cover its button
on a phone. The line about a save that can't be set aside isn't a toast either, since it has to stay
for just as long as it's true.

The Record's table brings one opt-out, markup.attribute_text, which `stet review` reports. It may
stay only while the Record's rows hold only numbers.
