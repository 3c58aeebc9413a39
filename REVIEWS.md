# Reviews

Fixed since these were written: the second review's three bugs, the owner's points 1 and 4, and the
second tab in point 5.

## 2027-01-09, of 2e616f4, with Redo

**No bug was found.**

Tried in Chromium, on the built page, with a mouse, keys and emulated touch:
- The Redo ticket's seven cases, Z or Y and then H in the middle of a search, a hint with no
  network, keys once the focused button has gone, double clicks, and a drag that ends off the tree.
- Reloads, two tabs, storage that's really full, saved text that's cut short, and a night of 1,000
  bursts that all miss, which opened in under two seconds.
- 27 window sizes from 320 by 454 up, at the start, a snap, a hint and a sunrise. Every button could
  be reached, with its name whole.
- About 740 random clicks and keys. The drops always added up, and nothing panicked.

On the rules alone, 360 random games of 70 moves, over all six trees, had quick bursts and snaps.
Runs of Undo and Redo left the same night as watching the rain freeze, and as playing its log again.
No other browser or real phone was tried, and nobody listened to the sound.

### For the owner to decide

README.md allows each of these, but a player could be hurt by it. The worst come first. Bursts are
straight and on the crabapple, and each freezes before the next unless it says otherwise.

1. **One click in an old tab replaces a longer night, with no warning.** Open two tabs. Rain at 452,
   117 and 550 in the first, and then at 30 in the second. In the first, visit the rowan and come
   back: "1 burst", "0 of 3 sealed". Undo only leads to a bare tree.
2. **Start over and then a reload loses the night for good.** Rain at 452, 117, 550 and 557, press R
   and reload: a bare tree, with Undo off. R asks nothing first, and is next to T, for Trees.
3. **With storage full, a night is lost with no notice.** Rain at 452 and 117, and reload:
   "0 bursts". A score that can't be saved is lost too, but that does bring a notice.
4. **A hint that was never seen can cost the stars.** Rain at 452, 117, 550 and 557, and press H and
   at once T. Wait four seconds, and choose the rowan. The hint came behind the dialog, and the
   crabapple's card says "hinted".
5. **A hint that was seen can go unpaid.** After those four bursts, either fill storage, take a hint
   and reload, or take the hint in a second tab. Then rain at 552, in the first tab: "Best 5".
6. **In two cases, Redo doesn't bring a night back "just as it was",** as the ticket asks.
   - Rain at 452, 117 and 550, and then Undo, Hint and Redo. The three bursts are back, but hinted.
   - After the four bursts above, rain at 552, and half a second later at 30. Undo brings the
     sunrise, and Redo is off. The player loses nothing by that.
7. **Below 320 by 568, Limits can't all be read.** At 320 by 454, on the elder, tags lie under the
   advice and the buttons, and the score's "Riskiest twig" figure lies over its bar. A small phone's
   browser bars may leave a window like that. At 375 by 553 and 568 by 320 the tags stayed on the
   tree.
8. **Quick bursts outrun the warning.** Rain at 250 nine times, half a second apart. Seven bursts
   are enough to snap the limb when each is left to freeze, but here "Careful" only comes after the
   eighth. Until then the advice says to let the rain freeze. The limb snaps.

## 2027-01-09, of 439331a, where the first review didn't look

**Three bugs were found,** all in the page. None loses a night or a score, and none is in the rules.
They were seen in Chromium, on the released page.

1. **With the browser's font at "Very large", the buttons can't be reached.**
   - Input: set Chromium's font size to Very large (24 px), and open the page in a window of 1280 by
     720 or 1536 by 730.
   - Right: every button can be seen and clicked, by scrolling if need be, and the tree fits the
     window. Someone who needs large text has to be able to undo and change trees too.
   - Seen: the buttons are below the window's foot. At 1280 by 720, only the top 15 pixels of the
     first row show. Limits, Trees, Sound and Help are wholly out of sight, and neither the wheel
     nor Tab brings them in. Rain at 250 seven times, and all eight have gone, with most of "Take it
     back" and the lower part of the tree. The keys are listed only in Help. At 320 by 568, Sound
     and Help run off the right edge. At 16 and 20 px the buttons were in sight.
2. **Turning Sound off at sunrise doesn't stop the music.**
   - Input: on the crabapple, rain straight at 452, 117, 550, 557 and 552, letting each freeze.
     Click Sound as soon as the sunrise is announced.
   - Right: silence at once, or after a short fade, since the button says that the sound is off.
   - Seen: the whole tune plays. New notes begin for three and a half seconds, as loud as the first,
     and the last dies away after seven. This was measured at the page's audio output.
3. **After the browser's graphics are reset, the sky doesn't come back.**
   - Input: open the page, and restart the GPU process, as a driver's reset would. Here that was
     DevTools' `Browser.crashGpuProcess`.
   - Right: the whole picture returns, as the tree does. The player aims by the twigs.
   - Seen: the sky, hills and snow stay blank, so the near-black tree stands on near-black, with
     only its thin rim to show it. A burst, Undo and a change of tree didn't mend it. Resizing the
     window did.

Also tried, with nothing wrong:
- 60,000 random bursts on the rules, over all six trees, with up to 301 drops on a tree. No drop was
  water for more than 6.4 seconds, and no twig or berry bent out of the scene.
- In the page, on each tree: quick slanted drags with Undo and Redo, and then a reload, which gave
  the same picture to the pixel. Six kept wins in a row by Next tree saved all six scores.
- Double clicks and taps on Rain here, Take it back, Next tree, Trees, and a dialog over Rain here.
- Caps Lock, Ctrl, Alt and Meta, keys behind Help, both mouse buttons at once, and Back.
- Storage that's blocked, scores that can't be read, a slow script, a worker's script that comes as
  HTML, 30 searches cut short, forced colors, and windows from 1 by 1 to 5120 by 1440.

No other browser, real phone or screen reader was tried, and nobody listened to the sound.

### For the owner to decide

These are besides the eight above.

9. **A hint on a new night can cost the old one its stars.** Rain at 452, 117, 550 and 557, Start
   over, take a hint on the bare tree, and Undo. Rain at 552: one star and no best score, though no
   hint was shown on that night. README.md allows it, but Help doesn't warn of it.
10. **On a connection that hangs, Hint waits and gives no reason.** Load the page, and have the
    server leave the request for the workers' script unanswered. After 150 seconds, "Looking for a
    way…" had tried none of its aims. Where that load fails outright, the page finds a hint by
    itself in six seconds. A burst ends the wait, at no cost.
11. **The letter keys do nothing on a Russian layout.** The key that's Z on an English one sends
    "я", and doesn't undo. The buttons still work.
