# Reviews

## 2027-01-08, of 459a67b (Undo)

One small bug was found, in the keys. No proved rule was seen to break, and nothing panicked.

### Bug: U does nothing after coming back from an earlier summer by the menu

- **Input:** In summer 2 or later, feed bloodworms. Choose an earlier summer in the menu at the top,
  then choose this summer in the same menu. Press U.
- **Right answer:** The meal is undone, and three tins are left. The ticket says that U does what
  the button does, "except while a dialog is open". README.md adds only "while you're revisiting an
  earlier summer". Here no dialog is open, this summer's pond is showing, and Undo is enabled.
- **What it did:** Nothing, after three presses, and it didn't say why. Two tins were left. K is
  ignored there too, so K and then a click on a card spent a look in the bowl, where it should have
  kept the fish. U worked again after that click.

### For the owner to decide

- **Ending a week by mistake is final.** Keep one fish, press "Offer all but keepers", feed, and end
  the week: six fish are gone, and U does nothing. This is README.md's open question.
- **A double tap on "Hatch forty more" can spend a look.** At 390 × 740 and 360 × 800, the second
  tap lifted one of the new fry into the bowl, leaving five looks. Undo doesn't give looks back.
- **A very large save that can't be read blocks all saving.** With a damaged save of 200 summers
  (3 MB), the page says both that it "has been set aside" and that changes couldn't be saved. It
  stays where it was, and each reload loses the new game. At 150 summers all went as README.md says.
- **The limits that you've already accepted are as README.md gives them.** Of two tabs that marked a
  fish in the same millisecond, one lost its mark without a warning, 15 times out of 15. A killed
  browser came back a week behind. A page from before the wishes dropped two granted wishes, and
  started a new game in place of one with a borrowed parent. A save with an edited tail was believed.

### What else was tried

All of it was on the built page, in Chromium.

- Four whole summers, with 480 random moves, of which 112 were Undos that took a move back. Marks,
  tins, the forecast and looks were checked against a separate tally, as were each week's growth,
  the forty fish on the tour and each total. Each new brood had a borrowed parent.
- The ticket's cases 3, 5 and 6, and parts of 1 and 7. U with Caps Lock, with Ctrl, and in the bowl,
  the Guide, the Record and Start over, wherever Tab put the focus.
- Double clicks on cards, on the bowl's buttons and on "End the week". Two tabs taking turns.
  Canceling Start over. Reloading after an Undo.
- Undo and borrowing at eleven sizes of window, from 320 × 568 to 1920 × 1000, seven of them by touch.
- A save of 340 summers (5.1 MB), which opened in under 2 seconds and took under 1 for a move.
- Storage that's full and then freed, and saves that were cut short, damaged while the page was
  open, or edited past the limits. Six unreadable saves in a row were each kept.

### What's called proved

Five slips were planted in a copy. `stet prove` caught an Undo that's never offered, and one that
isn't offered after a fourth move. It passed the other three, so README.md now says that what they
break is only tested:

- The week's limit on gifts is 0 until week 10, so that nobody takes a fish or is granted a wish.
- The page's Undo restores the present marks and meal, and not the earlier ones.
- The bowl opens for a seventh fish, although the look was refused.

## 2027-01-08, of bb4ce9e (drawing, judging and the tour)

This review looked where the one above didn't. One bug was found, in the drawing. No proved rule was
seen to break, nothing panicked, and no saved game was harmed. The code hasn't changed since the
review above, so its bug with U is still open.

### Bug: after the browser's graphics restart, the pond is a smear and the sketches are blank

- **Input:** Start a new game, inspect a fish and press "Keep it". Then have the browser restart its
  graphics, as it does when a graphics driver resets. Here that was the DevTools command
  `Browser.crashGpuProcess`, in Chromium started with `--enable-gpu --use-angle=swiftshader
  --enable-unsafe-swiftshader --ignore-gpu-blocklist --enable-gpu-rasterization`.
- **Right answer:** The pond and the sketch are drawn again. The browser gives every canvas back,
  and says so with `contextrestored`. The game is played by looking at the fish, and README.md says
  that a card keeps its sketch.
- **What it did:** The water and the banks vanished, and each fish left a trail that was never
  wiped. In 20 seconds the pond was a tangle in which no fish could be made out. The card's sketch
  and the pictures of the wishes were blank. It was still so after ending the week, and the page said
  nothing. A restart in week 10 did the same. A reload mends it, but leaves nothing to undo.

### For the owner to decide

- **A second tap on a fish to borrow can hatch the brood, which is final.** At 375 × 667 or
  390 × 740, choose one of your six, press "Borrow a parent", and tap the foot of the last card.
  "Hatch forty more" comes to lie under the finger. A quick double tap is ignored, but a second tap
  0.6 seconds after the first hatched the brood and spent the favor. Likewise, a slow second tap on
  "End the week", at the foot of a phone's window, spent one of the next week's looks.
- **A wish may be one that no play can grant, and nothing says so.** In 5 of the 8 summers when
  Dr. Whitlock wished for a Red cap, the brood had none that was clear by week 10. For Little Pia's
  Stepping stones it was 4 of 8. Those parents weren't chosen for their patterns.
- **The Guide doesn't say that small markings don't count.** A fish with four plain red markings was
  judged a Two-step, which the Guide calls "Two red markings". That's 38 points in place of 45, and
  it wouldn't grant a wish for Stepping stones. Markings of under eight patches are left out.
- **Looking at an earlier summer forgets the parents that you've chosen.** Choose one and borrow
  another, visit summer 1 by the menu, and come back. Neither is chosen, and the borrowed card is
  gone. No favor is spent.
- **At 320 × 568, the bowl can open scrolled past the fish.** Only the tail of a clear one showed,
  until scrolled back. At 375 × 667 and up, it opened at the top.

### What else was tried

All of it was on the built page, in Chromium.

- One game of 24 summers, with random offers, against a separate model of the colors, tastes, turns,
  wishes and judging. All 816 gifts went to the right neighbor. Each of the 960 fish was in one pond
  of the tour, with the right variety and points. The Record was right, and sorted both ways.
- Sixteen games saved by the pages of 71c4463 and d7901a7, in their first and second summers. Each
  opened unchanged, and the twelve that were in midsummer played on.
- A whole summer and a hatching by keyboard alone, and each stop of the tour's slider. K after a
  button was disabled, a dialog closed, or a toast appeared. Enter held down on a card.
- Leaving the page and coming Back, and a frozen tab, while another tab played. Undo erased none of
  the other tab's moves. Storage that's blocked, which the page reports.
- The bowl, the Guide and the slider at 740 × 360, and those with borrowing and the Record at 320 × 568.
- 150 visits to ponds and bowls, and three idle minutes, in which memory and drawing didn't pile up.
