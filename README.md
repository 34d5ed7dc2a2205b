# The Cider Hill

A puzzle about an orchard that has to work twice a year. In spring, its trees need the right partners near the same hive. In fall, their apples tumble downhill into presses, and each press bottles a sweet, sharp or bitter cider with a label of its own. Varieties that taste alike never bloom together, so what spring brings together, fall has to keep apart.

It's a web page of HTML and SVG, written in Stet. Stet's pages are experimental, and this one has been tried only in Chromium.

    stet run --watch    # serves the page, and needs Node 22.15 or later
    stet test           # runs the tests, some of them in Chromium
    stet prove          # proves the claims

## How to play

Pick a sapling, a hive, a hedge or a press from the shed, and click a plot. Drag a piece to move it, click a hedge to turn it, and right-click to dig something up. Point at a tree to see its partners, or why it's bare. Then **run the year**. "How to play" lists the keys.

Home Farm is a sandbox, and the other seven original hills are puzzles. You can make more, and send them to friends. Fill a hill's orders for a blue ribbon, and also leave no apple in the grass for a gold one. The browser keeps your orchards, your ribbons and the bottles of your last ten orchards. "Copy link" shares an orchard, and shows the link in a field if the browser won't copy it. Following a link, or replanting from the cellar, asks before it replaces what you've planted, and "Clear the hill" always asks. Each hill has its own Undo and Redo until the page is reloaded, the hill is flipped, or another tab changes it. Escape or a second finger calls off a drag. After a year that began with the focus on a plot, the focus goes back there.

## The rules

The first three are the brief's, in SPEC.md. The details and the rest were decided here.

1. **A tree bears fruit only when a compatible partner shares both a hive's range and a blossom week.** Any other variety is compatible. A hive reaches two plots, and both trees must be near the same hive. A tree bears four apples for each such week.
2. **Every apple ends in one press or stays in the grass.**
3. **Each label lists the exact apples that went into it,** by variety and by tree.
4. An apple rolls straight down. A hedge sends it to one side, and a press, long grass or the edge of the hill stops it. A trunk, a hive or a boulder splits the apples that have come the same way from one tree: half go to each side, and an odd one goes left. Nothing is left to chance.
5. The taste with the most apples names a blend. In a tie, bitter beats sharp, and both beat sweet.
6. An order is filled from a single press.
7. You can't plant more than the shed has, or disturb what was on the hill before you.

And these hold for what the page keeps and shows.

- Undo and Redo never change another hill, and never erase what another tab planted.
- Each plot where apples stay in the grass has a tag with their number. Once the apples are down, the tags on the grass and on the presses add up to the apples that grew.
- On pressing day, each filled order has one bottle marked for its customer. If several presses fill it, that's the one with the most apples, and in a tie the first by letter, then by number. Each unfilled order is listed with what its customer says.
- Where a variety came from several trees, a label gives its total too.
- Once a hill has its gold ribbon, its orders say so, with how many apples will fall and how many will be lost.
- A bottle in the cellar always has the name and the apples that it had on its pressing day. The cellar keeps orchards and works their bottles out again, so no change to a hill or a rule may alter what an orchard gives.

## Hills of your own

"Make a hill" starts from nothing, and "Copy this hill" from any hill's name, story, ground, shed and orders. Made hills, yours or a friend's, follow the original eight in the list, oldest first. They play by the same rules, each with its own planting, Undo, ribbon and bottles.

These five must always hold.

8. **Every hill that a link brings can be won for gold from its own shed.**
9. **A hill's ribbon was won on the ground, shed and orders that it has now.** One that came through a flip counts, since its orchard still wins it in the mirror.
10. **Making, changing, deleting or receiving a hill never alters another hill, or a bottle in the cellar.**
11. **Flipping twice gives back the same ground and planting.**
12. **A flip never alters another hill, or a bottle in the cellar.**

**Making.** The ground takes any piece on any plot, with planting's clicks, drags, keys and Undo. Nothing changes until Save, and leaving with unsaved changes asks first. Spaces around a text are dropped, and Save refuses anything outside these limits, saying why beside the field.

| Part | Limits |
|-|-|
| Name and story | 1 to 40 characters, and up to 200 |
| Shed | 0 to 9 of each sapling, of hives and of presses, and 0 to 30 hedges |
| Orders | One to three, no two for one taste |
| An order | A customer of 1 to 30 characters, a taste, 1 to 500 apples, and a wish: any blend, unmixed, or 2 to 6 varieties |

**Changing and deleting.** Only a made hill can be changed or deleted, and deleting asks first, by its name.

- A new name or story disturbs nothing else. A change to the ground, shed or orders takes away the hill's ribbon, its known gold and its Undo history.
- The planting stays, except for pieces on plots that the ground now takes, and then, where the shed is too small, the last of that kind by letter, then by number. Save asks before it removes any, and names their plots.
- Other tabs follow a change. A tab whose hill is deleted goes to Home Farm.
- Old bottles keep their labels, with the hill's old name. Replanting one uses the hill as it was that day, and adds it without a ribbon unless a listed hill is the same in every part, name and story included.
- A damaged hill in the browser's save hides nothing else.

**Flipping.** "Flip this hill" mirrors a made hill from left to right and saves it, with no question. Columns A and K change places, as do B and J and so on, and left hedges become right ones.

- The ground and the planting flip together, so nothing is dug up. The name, story, shed, orders and place in the list stay, and the ribbon and the known gold come along.
- A flip empties that hill's Undo and Redo, in every tab. Old bottles and old links still mean the hill as it was.
- **A mirror image isn't always the same puzzle,** since an odd apple goes left on both (rule 4). That takes three bounces or more. If the orchard that won the ribbon wouldn't win the same one in the mirror, or the known gold wouldn't win gold, the flip is refused. The page says why and changes nothing, which keeps rules 8 and 9 and costs nobody a ribbon.
- A hill with no ribbon and no known gold, such as a new copy, can always be flipped, though its odd apples may end up elsewhere.

**Sharing.** A made hill's *known gold* is the orchard with the fewest pieces that has won gold on it, in a year run here or by whoever sent it. The orders give that number. The page never shows a sender's known gold, and no link spells it out in plain words.

- "Share this hill" copies a link to the hill alone, and "Copy link" sends your planting too. On a made hill with no known gold, both are disabled.
- Either link carries the known gold, and the receiving page checks it. A link that's damaged or outside the limits, or whose orchard doesn't fit the hill and win gold, is refused and changes nothing.
- Any other link opens its hill, and adds it as the cellar does. One from "Share this hill" leaves the planting alone.

These were decided here.

- A character is a Unicode code point, so 🍎 is one, and a flag is two.
- A new customer's name, or the same orders in another sequence, is a change to the orders.
- A hill that a bottle brings back has no known gold until a year wins one.
- The originals count as listed hills, so a link to an unaltered copy of one opens the original in a fresh browser. Of several hills that are the same in every part, a bottle goes to its own, a link to the one on show, and otherwise either goes to the oldest made one. Such hills share one rack in the cellar for the same orchard, unless one is an original.
- "Share this hill" works on an original too.
- While a hill is being made, the year can't be run, and Undo is for the ground alone. B picks a boulder, and G long grass.
- If another tab changes the hill that you're changing, each part that you haven't touched follows it. If it deletes the hill, any unsaved work stays, and Save adds it as a new hill.
- A flip is refused even where the mirror would turn a blue ribbon to gold, since no year won that, and it couldn't be flipped back.
- A ribbon is kept with the first orchard that won it gold, or a later one of yours that became the known gold. A blue one is kept with the latest. That's the orchard that a flip tries in the mirror, whatever is planted now. So a win on a flipped hill can stop it from being flipped back.

## Limits

- **A save that doesn't fit its hill is dropped.** Only an edit by hand or a change to an original makes one. The hill starts afresh without a word, and the next change writes over it. One unknown original in the cellar, or damage to the cellar's JSON, hides all of its bottles and the originals' ribbons, though the browser keeps a copy of the text. A version of the page from before made hills can't read a cellar that has one's bottles.
- **A version of the page from before flips misreads a flipped hill's planting.** The save counts a hill's flips, and keeps its planting the way round that it was before any. That makes a flip a single save, which can't half fail.
- **A link hides its known gold from a glance, and not from a programmer.** It's base64, since the receiving page has to read it.
- **A browser that crashes can lose its last minute of saves.** And if two tabs save within a few milliseconds, one change can be lost.

## What's proved, and what's only tested

The proofs cover every orchard. They're about the values that the rules work out, and none says what the page draws. Only a roll is proved to end without a panic, so the others say what's true when a call returns.

| Rule | What's proved | Where the proof stops, and tests take over |
|-|-|-|
| 1 | A tree has four apples for each week in which the rule is met, and no others. A hive's range is a walk of two steps over the honeycomb. Planting more never costs a tree its pollen. A bare tree really lacks what it's said to. | Which weeks each variety blooms in, though it's proved that two of one taste never share a week. The tags, ranges, bees and notes. |
| 2 | Every apple that grew is in the press that it rolled to or in the grass, exactly once, and no other apple is in either. Each has one tumble, which is its own roll, and the tumbles agree with the presses and the grass. The count of the apples in the grass on each plot is true, and with those in the presses, the counts add up to all the apples. | Making the tally, the tree book and the picture from the tumbles. Drawing the tags, and which apples have arrived while a year runs. |
| 3 | Each press that caught apples has one bottle, and no other has any. Its list names each tree once, with the true count, and its sums by variety and by taste are true too. | Printing the label, and grouping its trees under their variety. Working out a cellar bottle again, on its own hill. |
| 4 | Every roll ends. Each step is one that its plot allows, and so is the stop. The edge stops an apple only where there's no plot that way. Along every way down from a tree go just as many apples as the rule says, however many bounces it has. | The tracks and the animation. |
| 5 | A blend is named for the taste with the most apples in its press, and a tie goes as the rule says. | Which taste each variety has. A label's name and tasting note. |
| 6 | An order is filled just when one press has its taste, its count and its wish, and no press can fill two of a hill's orders, whether it's an original or a made one. The press that's chosen for a filled order does fill it, and is the one with the most apples, then the first by letter and number. There's a ribbon just when every order is filled, and it's gold just when the grass is clear too. | What a customer says of an unfilled order. Marking the chosen bottle. That the page judges the hill's own orders. |
| 7 | A plan never uses more than its stock, no hill's shed has a boulder or long grass, and a plan never covers or changes what was there first. A planting, a dig or a move succeeds just when it should. Like the turn of a hedge, it changes only its own plots, and nothing if it's refused. A list of pieces from a save, a link or the cellar is accepted just when a player could have planted it on the hill that it's read for, and gives exactly those pieces. | Writing that list as text, and reading it back. Each hill's layout. That the page's plan belongs to the hill on show, and is the one that's saved. Those are `tested claim`s, which page tests check after every event. |
| 8 | A link's made hill is unpacked only if it's within the limits, and its orchard can be planted from its shed and wins gold. A hill's known gold always does. | That a good link is accepted, and arrives as it was sent. That the page adds the hill that it unpacked, and keeps the gold out of sight. Noticing damage. |
| 9 | A made hill's ribbon is always one that an orchard from its shed wins on its present ground and orders. A change keeps the ribbon and the known gold if only the name or story is new, and otherwise takes both. A year leaves the best ribbon, and the gold with the fewest pieces. A sender's gold wins no ribbon. A flip keeps the ribbon and mirrors the known gold. It's refused just when either wouldn't hold in the mirror, and then leaves the hill as it was. | That it was a year run here which won it. Saving it, reading it back and showing it. Taking Undo away. |
| 10 | Nothing but the end of a year records anything in the cellar, which the compiler checks. | All the rest. Random steps on twin hills are checked against the browser's saves. |
| 11 | Mirroring any ground or planting twice gives it back. A flip mirrors the ground exactly, and keeps the name, story, shed and orders. A planting that fitted the hill still fits once both are mirrored. | That the page mirrors the planting, saves the flip and empties Undo. That a flip straight back is never refused. |
| 12 | A flip records nothing in the cellar and writes over no saved planting, which the compiler checks. | That it alters no other hill, which is among rule 10's random steps. |

It's proved that a draft from Save, a save or a link is accepted just when it's within the limits, and that no made hill is outside them. That the hill is the one that was typed, and what each field says, are only tested. Which pieces stay after a change is proved too, and that the page saves those is only tested.

It's also proved that recording a year puts its orchard first in the cellar, ahead of the nine latest others, and leaves each original with the best ribbon that it has won. When a year is recorded, and keeping it in the browser, are only tested.

And it's proved that a whole orchard is replanted only after the player has said yes, or the page has found no work to lose. Finding that work, and what the question says, are only tested. It's also proved that "Clear the hill" acts only after a yes to a question that names the hill. The same goes for deleting one. That it then clears or deletes that hill, and no other, is only tested. The maker's Save changes a hill only after a yes, or once the page has found no piece to dig up. Finding them, and naming them in the question, are only tested. The compiler checks that the only other callers of `game.change` are planting, digging, moving and clearing. Undo, Redo, a flip, a change to the hill and another tab's save alter the plan without it, and no such claim covers them.

It's proved that no toast says "copied" unless the browser has just copied something. That it's the right link, and the field that shows it otherwise, are only tested.

The rest is only tested too: clicks, drags, pinches and keys; where the focus goes after a year; the layout on a phone; two tabs at once, even when one hasn't heard of the other's save; asking before unsaved changes are left; and that every original can be played for gold. The solutions are in site/src/rules/helpers.tests. Undo and Redo are compared with a plain model, over random steps on three hills that another tab changes too. A test can't make Chromium refuse to copy, so the refusal comes from a fake. Nobody has tried the page with a screen reader.

A claim and its code could share a mistake, so site/src/rules/model.tests works out a whole year in another way. It's compared with the rules on scattered orchards, and with the page's labels, cellar, tags, tally and tree book on every original.

Old saves, links and bottles depend on each original's ground and shed, the blossom weeks, the tastes, the labels' names and the words of a save or a link. Tests pin all of those, and the whole bottles of 108 orchards, so that a change is noticed. That an old bottle never changes rests on those tests, and isn't proved.

## The code

| In site/src | What it has |
|-|-|
| rules/ | The rules and the hills, with no vars or views. streams.stet is only for proofs, and words rule 4 as counts |
| estate, game, hands, almanac, cellar | The state: the list of hills, the plan, the tool and the pointer, the time of year, and past years |
| making, board | The hill that's being made, and whether the picture shows that or the game |
| sharing, replanting | Links, and bringing in a whole orchard from a link or the cellar |
| scene/ | The picture of the hill |
| panels/ | The shed, the orders, the bottles, the maker's form and the dialogs |

It uses Stet's look, icons, dialog, menus, toasts, tooltips, shortcuts, extra/data_table and extra/undo. It leaves two parts that might have fitted. extra/zoomable takes drags, double clicks and the arrow keys, which the hill needs for planting. And Spring and Fall aren't widgets/tabs, since they recolor one picture and have no panels of their own.
