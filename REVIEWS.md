# Reviews

## 2027-01-08, of 459a67b (Undo)

One small bug was found, in the keys. No proved rule was seen to break, and nothing panicked.

### Bug: U does nothing after coming back from an earlier summer by the menu

- **Input:** In summer 2 or later, feed bloodworms. Choose an earlier summer in the menu at the top,
  then choose this summer in the same menu. Press U.
- **Right answer:** The meal is undone, and three tins are left. The ticket says that U does what
  the button does, "except while a dialog is open". README.md adds only "while you're revisiting an
  earlier summer". Here no dialog is open, this summer's pond is showing, and Undo is enabled.
- **What it did:** Nothing, after three presses, and it didn't say why. Two tins were left. K is
  ignored there too, so K and then a click on a card spent a look in the bowl, where it should have
  kept the fish. U worked again after that click.

### For the owner to decide

- **Ending a week by mistake is final.** Keep one fish, press "Offer all but keepers", feed, and end
  the week: six fish are gone, and U does nothing. This is README.md's open question.
- **A double tap on "Hatch forty more" can spend a look.** At 390 × 740 and 360 × 800, the second
  tap lifted one of the new fry into the bowl, leaving five looks. Undo doesn't give looks back.
- **A very large save that can't be read blocks all saving.** With a damaged save of 200 summers
  (3 MB), the page says both that it "has been set aside" and that changes couldn't be saved. It
  stays where it was, and each reload loses the new game. At 150 summers all went as README.md says.
- **The limits that you've already accepted are as README.md gives them.** Of two tabs that marked a
  fish in the same millisecond, one lost its mark without a warning, 15 times out of 15. A killed
  browser came back a week behind. A page from before the wishes dropped two granted wishes, and
  started a new game in place of one with a borrowed parent. A save with an edited tail was believed.

### What else was tried

All of it was on the built page, in Chromium.

- Four whole summers, with 480 random moves, of which 112 were Undos that took a move back. Marks,
  tins, the forecast and looks were checked against a separate tally, as were each week's growth,
  the forty fish on the tour and each total. Each new brood had a borrowed parent.
- The ticket's cases 3, 5 and 6, and parts of 1 and 7. U with Caps Lock, with Ctrl, and in the bowl,
  the Guide, the Record and Start over, wherever Tab put the focus.
- Double clicks on cards, on the bowl's buttons and on "End the week". Two tabs taking turns.
  Canceling Start over. Reloading after an Undo.
- Undo and borrowing at eleven sizes of window, from 320 × 568 to 1920 × 1000, seven of them by touch.
- A save of 340 summers (5.1 MB), which opened in under 2 seconds and took under 1 for a move.
- Storage that's full and then freed, and saves that were cut short, damaged while the page was
  open, or edited past the limits. Six unreadable saves in a row were each kept.

### What's called proved

Five slips were planted in a copy. `stet prove` caught an Undo that's never offered, and one that
isn't offered after a fourth move. It passed the other three, so README.md now says that what they
break is only tested:

- The week's limit on gifts is 0 until week 10, so that nobody takes a fish or is granted a wish.
- The page's Undo restores the present marks and meal, and not the earlier ones.
- The bowl opens for a seventh fish, although the look was refused.
