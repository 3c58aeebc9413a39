# Reviews

## 2027-01-09, of 2e616f4, with Redo

**No bug was found.**

Tried in Chromium, on the built page, with a mouse, keys and emulated touch:
- The Redo ticket's seven cases, Z or Y and then H in the middle of a search, a hint with no
  network, keys once the focused button has gone, double clicks, and a drag that ends off the tree.
- Reloads, two tabs, storage that's really full, saved text that's cut short, and a night of 1,000
  bursts that all miss, which opened in under two seconds.
- 27 window sizes from 320 by 454 up, at the start, a snap, a hint and a sunrise. Every button could
  be reached, with its name whole.
- About 740 random clicks and keys. The drops always added up, and nothing panicked.

On the rules alone, 360 random games of 70 moves, over all six trees, had quick bursts and snaps.
Runs of Undo and Redo left the same night as watching the rain freeze, and as playing its log again.
No other browser or real phone was tried, and nobody listened to the sound.

### For the owner to decide

README.md allows each of these, but a player could be hurt by it. The worst come first. Bursts are
straight and on the crabapple, and each freezes before the next unless it says otherwise.

1. **One click in an old tab replaces a longer night, with no warning.** Open two tabs. Rain at 452,
   117 and 550 in the first, and then at 30 in the second. In the first, visit the rowan and come
   back: "1 burst", "0 of 3 sealed". Undo only leads to a bare tree.
2. **Start over and then a reload loses the night for good.** Rain at 452, 117, 550 and 557, press R
   and reload: a bare tree, with Undo off. R asks nothing first, and is next to T, for Trees.
3. **With storage full, a night is lost with no notice.** Rain at 452 and 117, and reload:
   "0 bursts". A score that can't be saved is lost too, but that does bring a notice.
4. **A hint that was never seen can cost the stars.** Rain at 452, 117, 550 and 557, and press H and
   at once T. Wait four seconds, and choose the rowan. The hint came behind the dialog, and the
   crabapple's card says "hinted".
5. **A hint that was seen can go unpaid.** After those four bursts, either fill storage, take a hint
   and reload, or take the hint in a second tab. Then rain at 552, in the first tab: "Best 5".
6. **In two cases, Redo doesn't bring a night back "just as it was",** as the ticket asks.
   - Rain at 452, 117 and 550, and then Undo, Hint and Redo. The three bursts are back, but hinted.
   - After the four bursts above, rain at 552, and half a second later at 30. Undo brings the
     sunrise, and Redo is off. The player loses nothing by that.
7. **Below 320 by 568, Limits can't all be read.** At 320 by 454, on the elder, tags lie under the
   advice and the buttons, and the score's "Riskiest twig" figure lies over its bar. A small phone's
   browser bars may leave a window like that. At 375 by 553 and 568 by 320 the tags stayed on the
   tree.
8. **Quick bursts outrun the warning.** Rain at 250 nine times, half a second apart. Seven bursts
   are enough to snap the limb when each is left to freeze, but here "Careful" only comes after the
   eighth. Until then the advice says to let the rain freeze. The limb snaps.
