# The Cider Hill

A puzzle about an orchard that has to work twice a year. In spring, its trees need the right partners near the same hive. In fall, their apples tumble downhill into presses, and each press bottles a sweet, sharp or bitter cider with a label of its own. Varieties that taste alike never bloom together, so what spring brings together, fall has to keep apart.

It's a web page of HTML and SVG, written in Stet. Stet's pages are experimental, and this one has been tried only in Chromium.

    stet run --watch    # serves the page, and needs Node 22.15 or later
    stet test           # runs the tests, some of them in Chromium
    stet prove          # proves the claims

## How to play

Pick a sapling, a hive, a hedge or a press from the shed, and click a plot. Drag a piece to move it, click a hedge to turn it, and right-click to dig something up. Point at a tree to see its partners, or why it's bare. Then **run the year**. "How to play" lists the keys.

Home Farm is a sandbox, and the other seven hills are puzzles. Fill a hill's orders for a blue ribbon, and also leave no apple in the grass for a gold one. The browser keeps your orchards, your ribbons and the bottles of your last ten orchards. "Copy link" shares an orchard.

## The rules

The first three are the brief's, in SPEC.md. The details and the rest were decided here.

1. **A tree bears fruit only when a compatible partner shares both a hive's range and a blossom week.** Any other variety is compatible. A hive reaches two plots, and both trees must be near the same hive. A tree bears four apples for each such week.
2. **Every apple ends in one press or stays in the grass.**
3. **Each label lists the exact apples that went into it,** by variety and by tree.
4. An apple rolls straight down. A hedge sends it to one side, and a press, long grass or the edge of the hill stops it. A trunk, a hive or a boulder splits the apples that have come the same way from one tree: half go to each side, and an odd one goes left. Nothing is left to chance.
5. The taste with the most apples names a blend. In a tie, bitter beats sharp, and both beat sweet.
6. An order is filled from a single press.
7. You can't plant more than the shed has, or disturb what was on the hill before you.

## What's proved, and what's only tested

These are proved for every orchard, in site/src/rules:

- A tree has four apples for each week in which rule 1 is met, and no others. Planting more never costs a tree its pollen. How distance is measured is only tested, against a walk over the plots.
- Every apple that grew is in the press that it rolled to or in the grass, exactly once, and no other apple is in either.
- Every roll ends. Each step of it is one that the plot allows, and so is its stop. That a bounce splits apples evenly is only tested.
- Each press that caught apples has one bottle. Its label's list has the true count for every variety and tree.
- No taste in a blend has more apples than the one that names it, and a tie goes to the stronger. Adding up the apples of a taste is only tested.
- A plan never uses more than its stock, or covers what was there first. Counting the pieces that it uses is only tested. A planting, a dig or a move that's refused changes nothing.
- No two varieties of the same taste share a blossom week.

The rest is only tested: what the page draws and says, including the printed labels; the animation; clicks, drags and keys; saves and links; orders and ribbons; and that every hill can be played for gold. The solutions are in site/src/rules/helpers.tests. Nobody has tried the page with a screen reader.

## The code

| In site/src | What it has |
|-|-|
| rules/ | The rules and the hills, with no vars or views |
| game, hands, almanac, cellar | The state: the plan, the tool and the pointer, the time of year, and past years |
| scene/ | The picture of the hill |
| panels/ | The shed, the orders, the bottles and the dialogs |

It uses Stet's look, icons, dialog, menus, toasts, tooltips, shortcuts, extra/data_table and extra/undo. It leaves two parts that might have fitted. extra/zoomable takes drags, double clicks and the arrow keys, which the hill needs for planting. And Spring and Fall aren't widgets/tabs, since they recolor one picture and have no panels of their own.
