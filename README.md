# Glaze the Winter Tree

A bare tree stands in air just below freezing. Drop rain through its twigs, seal each red berry in
ice without snapping a branch, and the sun comes up. There are six trees, each with a par.

    stet run --watch    # serves it at http://127.0.0.1:8080
    stet test           # most page tests need Chromium
    stet release        # writes the site to site/dist

It's written in Stet, whose pages are experimental. It has only been tried in Chromium.

## How to play

Click or tap to release ten drops. To slant them, hold and drag sideways first. On a keyboard, the
arrows move the cloud, Shift and an arrow slant it, and Space releases. Help lists the other keys.

Drops bounce, cling, run downhill and freeze. Under level wood they build icicles, and one of three
drops or more leads later water off its twig. Ice bends its branch, and all that grows from it.

A tag such as 12/20 gives a branch's load and its limit, in drops. Tags show on the branches that
you're aiming at and on those under strain, and Limits shows them all. Undo takes back a burst, a
snap or Start over, at no cost, until the sun rises. Par earns three stars, and up to half as many
bursts again earns two. The browser keeps your best scores, but not a tree that's half done.

## The rules, and how they're checked

**Every drop ends frozen on the tree or on the ground, and is counted once.**
- Proved: the drops that are falling, on the tree and on the ground always add up to those that were
  released, even when a branch snaps and sheds its ice. None is still water after 20 seconds of play.
- That second proof rests on a backstop, which would put such a drop on the ground. Tests find that
  drops freeze by themselves in under half that time. How a drop moves, and where it ends, are only
  tested.

**A branch carries the ice on all its smaller twigs, and breaks only past its shown limit.**
- Proved: a branch's load is the ice on it and on all that grows from it. It snaps only when a drop
  would take it past its limit, and it's never left holding more. A snap takes no other branch's ice.
- Proved: the figures that are picked for the tags are those same loads and limits, and they include
  every standing branch that ten more drops could snap. Painting the tags is only tested.
- If one drop is too much for several branches, the one furthest out snaps. That's only tested.

**A berry counts when ice fully surrounds it.**
- Proved: a berry is sealed just when each of its six sides has a frozen drop. The night is won just
  when every berry is sealed, every drop has frozen, and nothing has snapped.
- Tested, for all 64 ways to ice those sides: a berry is sealed just when no line out from its middle
  misses the ice. Only drops that freeze on the berry itself count, and not an icicle beside it.

It's also proved that adding a score never loses a record or makes one worse.

The rest is only tested: the bending, the icicles, Undo, that each tree can be glazed under par, the
controls, and the main figures and shapes that the page shows. The sunrise's beams, the glints and
the robin have only been looked at. Nobody has listened to the sound.

## The code

| In site/src | What it has |
|-|-|
| rules/burden, coat, night, strain | The rules above, with their claims |
| rules/drop, contact, course | How a drop moves, and how ice shapes and bends the tree |
| rules/tree, growth, orchard | The six trees, which grow from seeds |
| rules/aim, grip, game, records | Aiming, Undo and scores |
| play, saved, sound | The page's state |
| app, stage, tally, advice, controls, picker, help | The views |
| paint/ | The canvas, with a file for each thing in the picture |

The rain falls the same way each time, and rules/orchard.tests replays a solution for each tree. So
a change to the physics or to a tree's growth may call for new solutions, and new pars.

The page uses Stet's look, icons, dialog, shortcuts and extra/undo. It leaves out toasts, since a
notice here has to stay until it's dealt with, and tooltips, since each button has its name on it.
