# Comets Before Their Colors

You have forty young goldfish, ten weeks of summer, and room for six adults. Each fish hides a
pattern of red and white under bronze, which clears at a pace it has from its parents. Wait to see
the colors, and crowding stunts them all. Thin the pond early, and your best fish may grow up next
door.

Each week:

1. **Feed them.** Flakes never run out. There are three tins each of bloodworms, which suit a roomy
   pond, and of duckweed, which suits a crowded one.
2. **Inspect up to six** in the bowl, by picking a fish in the pond or its card. The card keeps a
   sketch of what you saw.
3. **Mark fish to keep or to offer,** and end the week. The keys I, K and O switch tools.

At summer's end you visit the four neighbors, and see each fish beside the fry that you gave away.
Then you can breed two of your six, and begin again. The game is saved in the browser.

    stet run --watch    # serves it at http://127.0.0.1:8080, with Node 22.15 or later
    stet prove          # proves the claims
    stet test           # runs the tests, of which the page's need Chromium

It's written in Stet, whose pages are experimental. It has been tried only in Chromium.

## The rules that it keeps

**Every fish hatched is in exactly one pond.** A fish records its own pond, so it can't be in two or
in none. It's proved that a pond's list has just the fish that name it, that a brood always has
forty different fish, and that feeding, inspecting, marking and ending a week never add, lose or
swap one. Only a fish that you offered ever leaves during a summer, and exactly six are left at its
end. Hatching the next brood is proved to keep all the earlier ones, with your six moved to the
millpond. Start over erases the whole village, and is proved to wait for a yes. That the page lists
each fish once is only tested.

**A patch already uncovered always agrees with the adult pattern.** It's proved, for every fish and
week, that a patch which isn't bronze has the same color in each later week and in the adult, that
no adult has bronze left, and that no move in a summer changes a fish's genes. Painting those
patches, and giving each canvas the right week, are only tested, by reading pixels back.

**Neighbors choose by what is visible that day.** Their code is given only a `Look`, which has the
shades that show, a length and a tail. It's proved that repainting a fish under its bronze leaves
its look the same, that two summers which look alike get the same choices, and that ending a week
moves fish by those choices alone. Each neighbor's taste, and whose turn it is, are only tested.

It's also proved that crossing two fish gives a pace within 25 of their average, that a pond over
100% full has a lower growth rate, and that a score is from 0 to 100. Most of the proofs are about
calls that return, and don't rule out a panic.

Only tested: that a brood comes from the parents you chose, the limits on food and on the bowl, the
figures for crowding and growth, naming a pattern, the final ranking, swimming, saving, two tabs at
once, and fitting a phone. The scenery has only been looked at.

## What the brief left open

- Two neighbors call each week, and take up to six fish between them. All four call in the tenth
  week, which can't end until all but six are on offer. They never leave you fewer than six.
- Of two fish that look the same, a neighbor takes the one whose name comes first.
- An offer that nobody takes lapses when the week ends.
- The crowding that's shown is for the pond as it will be once this week's gifts have gone.
- A fish that you give away grows from then on as it would on flakes in a roomy pond.
- Adults stop growing, and the ponds are visited one year's brood at a time.
- The first brood's parents belong to a breeder elsewhere, and aren't in any of the village's ponds.
- A new game is saved as soon as it opens. A saved game that can't be read gives way to a new one.

## The code

- `site/src/rules/` is the game and its claims, with no vars or views. Start at `summer.stet`.
- `site/src/scene/` moves and paints the fish, the ponds and the bowl. It's never given a fish's genes.
- `site/src/views/` has the screens, and `site/src/game.stet` has the saved state.

The page uses Stet's look, icons, dialog, toasts, tabs, tooltips and shortcuts. It leaves out
extra/data_table, since the fish are a gallery of pictures to compare, with no columns to sort.
