# Glaze the Winter Tree

A bare tree stands in air just below freezing. Drop rain through its twigs, seal each red berry in
ice without snapping a branch, and the sun comes up. There are six trees, each with a par.

    stet run --watch     # serves it at http://127.0.0.1:8080
    stet test            # most page tests need Chromium, and two the font DejaVu Sans
    stet test --scripts  # also runs the scripts in test/, which need Python 3.10 and Chromium
    stet release         # writes the site to site/dist

It's written in Stet, whose pages are experimental. It has only been tried in Chromium.

## How to play

Click or tap to release ten drops. To slant them, hold and drag sideways first. On a keyboard, the
arrows move the cloud, Shift and an arrow slant it, and Space releases. Help lists the other keys.
For half a second after a dialog closes, a press on the tree releases nothing, since it may be the
rest of a double click.

Drops bounce, cling, run downhill and freeze. Under level wood they build icicles, and one of three
drops or more leads later water off its twig. Ice bends its branch, and all that grows from it.

A tag such as 12/20 gives a branch's load and its limit, in drops. Tags show on the branches that
you're aiming at and on those under strain. Limits shows them all, and then a bare branch's tag has
just its limit. A tag with no room on its branch sits nearby, and a line ties it back.

Tags and their colors count frozen drops only. While more than ten drops are falling, the advice
says so, unless it has a warning or an ending to give.

Undo takes back a burst, a snap or Start over on the tree in play, at no cost, until the sun rises.
It goes back up to 1,000 steps on each tree. After a reload it takes back the kept night's bursts,
as many as that, but doesn't reach past a Start over. Once the last berry is sealed, the cloud gives
no more rain. Without hints, par earns three stars, and up to half as many bursts again earns two.

The last burst's drops leave faint trails, until the next burst, Undo, Start over, change of tree,
reload or sunrise. They hide while a hint shows, and never cross a tag. Pointing at a berry in the
score, tapping it or focusing it rings that berry on the tree. The hoarfrost at sunrise is only a
look.

With the browser's font at any size from 16 to 24 px, the whole tree stays in the window, down to
320 by 568 either way up. Where the score, or the advice and the buttons, don't fit beside it, they
scroll. If the browser's graphics are reset, every picture comes back by itself.

Turning Sound off, in any tab, stops the notes that have begun too. They don't return when it's on
again.

## Redo

Redo, or Y, brings back the night that the last Undo or "Take it back" took away, at once and at no
cost. It leaves your cloud where it is, and shows no trails.
- One Redo reverses one Undo, even if that took back several bursts or a Start over. The latest is
  redone first, and each can be undone again until the sun rises.
- Drops that were falling are found frozen. If they snap a branch or win, you see that.
- A burst, Start over or a reload forgets all that there was to redo. Nothing else that you do in
  that tab does: not a hint, nor a click that releases nothing, nor R while Start over is off.
- Each tree has its own Redo, which waits while you visit another. It's forgotten if another tab
  has changed that night.
- Sunrise ends the night, so Redo is off then. That's so even when an Undo brought the sunrise, by
  letting the winning drops freeze.
- Redo doesn't take back a hint's price: after Undo, a hint and Redo, the night is hinted. But a
  Start over that's redone brings back the later night with its own mark, hinted or not.

## Hints

Hint, or H, is on offer while nothing has snapped and some berry is unsealed. It waits until all is
still, and then tries 365 aims: x of 20, 30 and so on to 740, each straight and at 18 and 36 degrees
either way. Of those that snap nothing, it shows the one that ices the most bare sides. Ties go to
the gentler slant, then the leftmost cloud, then the leftward slant. If none ices a side, it says
so.

A search took 1.3 seconds here on the crabapple, and about 2 on the largest trees, with four cores.
A phone will take longer. It runs in three workers, so the page keeps its frame rate, but for a
pause of about 60 ms as the hint appears. If the workers can't be loaded, the page tries the aims
itself between frames, which took three times as long.

- A ghost cloud marks the aim, with its drops' paths and the sides that they'll ice. Rain here
  releases just that burst, and leaves your own cloud where it is. So does Enter, unless a button
  has the focus.
- A burst, Undo, Redo, Start over, a change of tree or a reload ends the search, the hint or the
  message. So does a snap, or the last berry being sealed. A key whose button is off does nothing,
  and nor does a click that releases nothing, or asking again.
- A night is hinted once a hint has been shown, used or not. That lasts through Undo, a change of
  tree and a reload. A search that's cut short or finds nothing is free.
- While a dialog is open a search goes on, but its answer waits until the dialog has closed. So it's
  free if you choose another tree or reload. A hint that showed before then keeps its price.
- Start over begins an unhinted night, even from a hinted bare tree. Undo takes that back too, and
  the night is then hinted if either one was.
- A hinted win earns one star, and never sets or changes a best score. The tree counts as glazed,
  and its card says "Glazed with hints" unless it has a best score.

## What the browser keeps

It keeps your best scores, which trees were glazed with hints, and each tree's unfinished night.
Scores and nights from before there were hints open as unhinted.
- Choosing a tree brings its night back, and its card in Trees says how far that is. Drops that were
  falling are found frozen. If they snap a branch or win, you see that when you come back.
- A reload returns to that tab's tree, and a new tab opens on the tree that was last played.
- Sunrise ends that tree's night alone. Once you leave or reload, the tree is bare, and a reload
  opens the first tree that hasn't been glazed.
- If storage is full, play goes on, and a night that can't be saved brings no notice. It lasts until
  a reload, which finds the night as it was last saved, even if that was before a hint.
- A kept night that can't be read starts bare, and costs no score or other tree.
- If another tab has changed the night that you're looking at, your next burst, Undo, Redo, Start
  over or Hint isn't made. The tab shows the kept night instead, as on coming back to that tree, and
  so it does when a search ends. Being shown a hint is a change. A key whose button is off, or a
  click that would release nothing, isn't a move.
- The advice then says "This night went on in another tab." until your next move or a change of
  tree, unless it has an ending to give.
- Another tab's change also replaces a night that this one couldn't save. A sunrise saves its score,
  but leaves a night that another tab has begun meanwhile.

A night is kept as a log of its bursts, and is played again from that, which took up to 25 ms a
burst here. So after a reload, Trees is slow to open the first time: about two seconds, with all six
trees as far as par.

## The rules, and how they're checked

The proofs are about the rules' own functions, and say nothing of a call that panics. That the page
calls them, keeps time and shows their answers is only tested, except where this says otherwise.

Undo, Redo, hints and a night that you come back to all skip ahead to when the rain has frozen. It's
proved that skipping loses no drop. That it leaves the same ice as watching the rain is only tested.

**Every drop ends frozen on the tree or on the ground, and is counted once.**
- Proved: the drops that are falling, on the tree and on the ground always add up to those that were
  released, even when a branch snaps and sheds its ice. Until something snaps, no ice leaves the
  tree. No drop is still water after 20 seconds of play.
- That last proof rests on a backstop, which would put such a drop on the ground. Tests find that
  drops freeze by themselves in under half that time. How a drop moves, and where it ends, are only
  tested.

**Ice becomes part of the obstacle course, and bends its branch.**
- Proved: the tree that the rain meets has the same drops at each knot as the tree that's weighed,
  and the same branches standing. No falling drop strikes a snapped branch, or what hung from it.
- Only tested: the glaze, icicles and bending that come of those drops, and that a falling drop
  strikes whatever is in its way. The search for that is compared with a slow one that looks at
  all of the wood, the berries and the ice on both.

**A branch carries the ice on all its smaller twigs, and breaks only past its shown limit.**
- Proved: a branch's load is the ice on it, on its berries, and on all that grows from it. It snaps
  only when a drop would take it past its limit, and it's never left holding more. If one drop is
  too much for several branches, the one furthest out snaps. A snap takes no other branch's ice.
- Proved: each tag's text is its branch's load and limit, and only a load of 0 is ever left out.
  Until sunrise, every standing branch with room for fewer than ten more drops has a tag. With
  Limits on, every standing branch has. The riskiest branch is the loaded one with the least room.
  After a snap, the score's gauge is instead the first branch that snapped, full to its limit.
- Drops that are still falling count toward no load. So bursts in quick succession can snap a branch
  that had no tag or warning when the last of them was released. The advice about that is only
  tested.
- Proved: no two tags overlap at all, at any size of lettering, and each one is handed to the
  function that paints a tag. What that paints is only tested: tests read the figures back from
  the canvas's pixels, for each digit and each color of tag, and compare them with the tree's.
- Only tested, in windows down to 320 by 568: the tags are all inside the scene and clear of the
  berries, and each is on its branch or tied to it. On the smallest, Limits makes some long lines.
  In a smaller window it can push tags out of sight, though warnings get their places first.
  Which twig is being aimed at is only tested too.

**A berry counts when ice fully surrounds it.**
- Proved: a berry is sealed, and counted as sealed, just when each of its six sides has a frozen
  drop. The night is won just when every berry is sealed, every drop has frozen, and nothing has
  snapped. A night that's won or lost stays so as time passes.
- Proved: a burst is released just when nothing has snapped, some berry is still unsealed, and the
  cloud has emptied.
- Tested, for all 64 ways to ice those sides: a berry is sealed just when no line out from its
  middle misses the ice. Only drops that freeze on the berry itself count, and not an icicle beside
  it.

**Undo goes back until the sun rises.**
- Proved: Undo is on offer after each burst, and after starting an unfinished night over. It does
  nothing to a won night, and can't bring one back after Start over. It stays on its tree, leaves
  no drop falling, and only stops at a snap if there's nothing further back.
- Only tested, against a plain list of nights in random play: which night it goes back to, and that
  it never marks a night as hinted when no hint was shown. Its limit is only tested too.

**Undo and then Redo is the same as letting the rain freeze.**
- Proved: Redo is on offer after every Undo that doesn't bring the sunrise. Undo and then Redo leave
  the same ice, bending and log as skipping ahead to when the rain has frozen.
- Proved: Redo brings back the latest night that was taken away. It stays on its tree, leaves no
  drop falling, does nothing to a won night, and leaves Undo on offer unless it wins.
- Proved: a burst or Start over forgets all that there was to redo, and a night that's played again
  from its log has none. Time, a refused burst and a hint forget nothing.
- Only tested, against a plain model in random play: that the next burst does what it would have
  done, where Undo goes after a Redo, and that a redone night is the same when it's played again
  from its log.
- Only tested, in the page: that a redone night is saved, that each tree's Redo waits, and that the
  cloud stays put and no trails show.

**A tree that you come back to is the one that you left.**
- Proved: each burst that's released goes in the night's log. A night that's played again from a log
  has all of its bursts, with their aims and in order, or else is bare. No drop is still falling,
  and each is counted once. Undo is on offer if it has a burst and isn't won.
- Proved: leaving a tree keeps its log and its hinted mark. While it waits, nothing about it changes
  unless its saved night does, as when another tab plays it. That it keeps its ice, its Undo and its
  Redo at the moment that you leave is only tested.
- Only tested, on each tree and in random play: a real night's log is never refused, and playing it
  again gives the very same ice and bending, so that the next burst and each Undo do the same.
- Only tested, in the page: saving and reading the logs, the cards, full storage and two tabs.

**A hint keeps its word.**
- Proved: whenever a game shows a hint, the cloud will take that burst, and left to freeze it ices
  just the sides that the hint lists, and snaps nothing. Each side is listed once.
- Proved: the hint is the best of the trials that the search hands in, with ties broken as above.
  That those are all 365 aims, each with its true count, is only tested, by glazing each tree.
- Only tested: that Rain here releases that aim, and that the paths and the marks on the canvas are
  true.

**Looking for a hint changes no ice, count or Undo step, nor what the next burst does.**
- Proved: asking, and finishing a search, leave the night and its Undo steps just as they were. An
  answer only comes to a tree at rest, and only while a hint is being asked for.
- Proved: a burst, Undo, Redo, Start over, leaving the tree, a snap and the last berry each end a
  search, a hint or the message, and a night that's played again from its log has none.

**A hinted night never sets or changes a best score.**
- Proved: a night is marked as hinted once it shows a hint, and a search that shows none is free.
  Time, bursts, Undo and leaving the tree never clear the mark, and a kept night comes back with its
  own. Start over clears it. Redo only clears it by bringing back a bare tree that was unhinted, and
  only sets it by bringing back a night that was hinted.
- Proved: adding a hinted win leaves every best score as it was, and its tree then counts as glazed.
  It earns one star.
- Only tested: that undoing a Start over brings back the earlier night's mark, and that the mark is
  saved, read back and shown. Full storage can lose the mark, and that night can then set a best
  score.

**No hint is first shown, or paid for, behind a dialog.**
- Only tested, for each dialog, opened at each stage of a search, and left by closing it, choosing
  another tree or reloading.

**Nothing that you do in one tab overwrites a night that it hasn't shown you.**
- Proved: the function that saves a night writes nothing unless it has just found that no other tab
  has changed it.
- Only tested, with two tabs in random play: that such a change is noticed, and that the tab then
  shows the kept night. A browser has no lock on its storage, so two tabs that move within a few
  milliseconds of each other could both save.

**No burst is released by a click that was meant for a dialog.**
- Only tested, for each way to close each dialog, with a mouse and with a finger.

**Large text leaves the tree in the window, and every word and button in reach.**
- Only tested, by scripts that set Chromium's font: seven screens, at each size from 16 to 24 px, in
  the smallest windows and some that are drawn at random. The wheel, a finger and Tab are tried at
  24 px.

**Every picture comes back after the browser's graphics are reset.**
- Only tested, by a script that restarts Chromium's GPU process and compares every canvas: at night,
  in Trees and at sunrise, and also twice in a row and behind another tab.

**While Sound is off, you hear nothing.**
- Only tested, by a script that measures the page's output: it's silent within a quarter of a second
  of the button, M or another tab's switch, in the rain, at a snap and at sunrise.

It's also proved that an unhinted night's stars follow par as above, and that adding a score never
loses a record, makes one worse, or changes another tree's. That a score is saved only at sunrise is
only tested.

So are the controls, the main figures and shapes that the page shows, and that each tree can be
glazed under par. Of the glaze's look, tests read only that it's blue on thick wood, paler at the
edge, and thins to bark at its ends. They read the trails, the ring and the frost's spread from the
canvas too. The sunrise's beams, the glints, the frost's sparkle and the robin have only been looked
at, and the search without workers was only tried by hand. Nobody has listened to the sound.

## The code

| In site/src | What it has |
|-|-|
| rules/burden, coat, night, strain | The rules above, with their claims |
| rules/drop, contact, course | How a drop moves, and how ice shapes and bends the tree |
| rules/tree, growth, orchard | The six trees, which grow from seeds |
| rules/aim, grip, game, grove, records | Aiming, Undo and Redo, the trees that are waiting, and scores |
| rules/hint, trails | Trying aims and choosing a hint, and the paths that drops take |
| aids, tag_layout, area | Which tags are shown, what they say and where they go, with their claims |
| play, saved, search, sound | The page's state, and the search's workers |
| app, stage, tally, advice, controls, picker, help | The views |
| paint/ | The canvas, with a file for each thing in the picture |

The scripts in test/ drive Chromium themselves, since a page test can't change the browser's font,
reset its graphics or listen.

The rain falls the same way each time, and rules/orchard.tests replays a solution for each tree. So
a change to the physics or to a tree's growth may call for new solutions, and new pars. It also
changes the hints that tests expect, and what comes of the nights that players have kept.

The page uses Stet's look, icons, dialog, shortcuts and extra/undo. It leaves out toasts, since a
notice here has to stay until it's dealt with, and tooltips, since each button has its name on it.
Redo keeps a list of its own, since extra/undo's goes one step at a time, and an Undo can take more.
