# The Cider Hill

A puzzle about an orchard that has to work twice a year. In spring, its trees need the right partners near the same hive. In fall, their apples tumble downhill into presses, and each press bottles a sweet, sharp or bitter cider with a label of its own. Varieties that taste alike never bloom together, so what spring brings together, fall has to keep apart.

It's a web page of HTML and SVG, written in Stet. Stet's pages are experimental, and this one has been tried only in Chromium.

    stet run --watch    # serves the page, and needs Node 22.15 or later
    stet test           # runs the tests, some of them in Chromium
    stet prove          # proves the claims

## How to play

Pick a sapling, a hive, a hedge or a press from the shed, and click a plot. Drag a piece to move it, click a hedge to turn it, and right-click to dig something up. Point at a tree to see its partners, or why it's bare. Then **run the year**. "How to play" lists the keys.

Home Farm is a sandbox, and the other seven original hills are puzzles. You can make more, and send them to friends. Fill a hill's orders for a blue ribbon, and also leave no apple in the grass for a gold one. The browser keeps your orchards, your ribbons and the bottles of your last ten orchards. "Copy link" shares an orchard, and shows the link in a field if the browser won't copy it. Following a link, or replanting from the cellar, asks before it replaces what you've planted, and "Clear the hill" always asks. Each hill has its own Undo and Redo until the page is reloaded, the hill is flipped, or another tab changes it. Escape or a second finger calls off a drag. After a year that began with the focus on a plot, the focus goes back there.

## The rules

The first three are the brief's, in SPEC.md. The details and the rest were decided here.

1. **A tree bears fruit only when a compatible partner shares both a hive's range and a blossom week.** Any other variety is compatible. A hive reaches two plots, and both trees must be near the same hive. A tree bears four apples for each such week.
2. **Every apple ends in one press or stays in the grass.**
3. **Each label lists the exact apples that went into it,** by variety and by tree.
4. An apple rolls straight down. A hedge sends it to one side, and a press, long grass or the edge of the hill stops it. A trunk, a hive or a boulder splits the apples that have come the same way from one tree: half go to each side, and an odd one goes left. Nothing is left to chance.
5. The taste with the most apples names a blend. In a tie, bitter beats sharp, and both beat sweet.
6. An order is filled from a single press. One for 2 varieties means two or more, and so on up to 6.
7. You can't plant more than the shed has, or disturb what was on the hill before you.

And these hold for what the page keeps and shows.

- Undo and Redo never change another hill, and never erase what another tab planted.
- Each plot where apples stay in the grass has a tag with their number. Once the apples are down, the tags on the grass and on the presses add up to the apples that grew.
- From 320 pixels up, on any orchard, every number on the hill is whole and uncovered. On a phone, the tags are drawn larger, on two lines, and each keeps to its own plot. Where apples stay at a tree, their tag hangs over the edge of the hill.
- On pressing day, each filled order has one bottle marked for its customer. If several presses fill it, that's the one with the most apples, and in a tie the first by letter, then by number. Each unfilled order is listed with what its customer says.
- Where a variety came from several trees, a label gives its total too.
- Once a hill has its gold ribbon, its orders say so, with how many apples will fall and how many will be lost.
- A bottle in the cellar always has the name and the apples that it had on its pressing day. The cellar keeps orchards and works their bottles out again, so no change to a hill or a rule may alter what an orchard gives.

## Hills of your own

"Make a hill" starts from nothing, and "Copy this hill" from any hill's name, story, ground, shed and orders. Made hills, yours or a friend's, follow the original eight in the list, oldest first. They play by the same rules, each with its own planting, Undo, ribbon and bottles.

These must always hold.

8. **Every hill that a link brings can be won for gold from its own shed.**
9. **A hill's ribbon was won on the ground, shed and orders that it has now.** One that came through a flip counts, since its orchard still wins it in the mirror.
10. **Making, changing, deleting or receiving a hill never alters another hill, or a bottle in the cellar.**
11. **Flipping twice gives back the same ground and planting.**
12. **A flip never alters another hill, or a bottle in the cellar.**
13. **Making, changing, flipping, deleting or receiving a hill never loses another hill or its planting, even when another tab saves at the same moment.**
14. **Neither a failed save nor a flip in another tab costs a saved piece, or leaves a planting facing the other way from its ground.**
15. **All that a browser has saved, and every old link, opens as it did.**

**Making.** The ground takes any piece on any plot, with planting's clicks, drags, keys and Undo. Nothing changes until Save, and leaving with unsaved changes asks first. Spaces around a text are dropped, and Save refuses anything outside these limits, saying why beside the field.

| Part | Limits |
|-|-|
| Name and story | 1 to 40 characters, and up to 200 |
| Shed | 0 to 9 of each sapling, of hives and of presses, and 0 to 30 hedges |
| Orders | One to three, no two for one taste |
| An order | A customer of 1 to 30 characters, a taste, 1 to 500 apples, and a wish: any blend, unmixed, or 2 to 6 varieties |

**Changing and deleting.** Only a made hill can be changed or deleted, and deleting asks first, by its name.

- A new name or story disturbs nothing else. A change to the ground, shed or orders takes away the hill's ribbon, its known gold and its Undo history.
- The planting stays, except for pieces on plots that the ground now takes, and then, where the shed is too small, the last of that kind by letter, then by number. Save asks before it removes any, and names their plots.
- Other tabs follow a change. A tab whose hill is deleted goes to Home Farm.
- Old bottles keep their labels, with the hill's old name. Replanting one uses the hill as it was that day, and adds it without a ribbon unless a listed hill is the same in every part, name and story included.
- A damaged hill in the browser's save hides nothing else.

**Flipping.** "Flip this hill" mirrors a made hill from left to right and saves it, with no question. Columns A and K change places, as do B and J and so on, and left hedges become right ones.

- The ground and the planting flip together, so nothing is dug up. The name, story, shed, orders and place in the list stay, and the ribbon and the known gold come along.
- A flip empties that hill's Undo and Redo, in every tab. Old bottles and old links still mean the hill as it was.
- In any tab that's changing the hill, the unsaved ground flips too, with its changes, and its Undo and Redo are emptied. A new hill or a copy that isn't saved yet doesn't follow.
- **A mirror image isn't always the same puzzle,** since an odd apple goes left on both (rule 4). That takes three bounces or more. If the orchard that won the ribbon wouldn't win the same one in the mirror, or the known gold wouldn't win gold, the flip is refused. The page says why and changes nothing, which keeps rules 8 and 9 and costs nobody a ribbon.
- A hill with no ribbon and no known gold, such as a new copy, can always be flipped, though its odd apples may end up elsewhere.

**Sharing.** A made hill's *known gold* is the orchard with the fewest pieces that has won gold on it, in a year run here or by whoever sent it. The orders give that number. The page never shows a sender's known gold, and no link spells it out in plain words.

- "Share this hill" copies a link to the hill alone, and "Copy link" sends your planting too. On a made hill with no known gold, both are disabled.
- Either link carries the known gold, and the receiving page checks it. A link that's damaged or outside the limits, or whose orchard doesn't fit the hill and win gold, is refused and changes nothing.
- Any other link opens its hill, and adds it as the cellar does. One from "Share this hill" leaves the planting alone. The hill has the link's known gold, even if another tab changes, flips or deletes it while the link's question is open.

These were decided here.

- Hills that arrive in two tabs at once may be listed in either order, but alike in every tab.
- A character is a Unicode code point, so 🍎 is one, and a flag is two.
- A new customer's name, or the same orders in another sequence, is a change to the orders.
- A hill that a bottle brings back has no known gold until a year wins one.
- The originals count as listed hills, so a link to an unaltered copy of one opens the original in a fresh browser. Of several hills that are the same in every part, a bottle goes to its own, a link to the one on show, and otherwise either goes to the oldest made one. Such hills share one rack in the cellar for the same orchard, unless one is an original.
- "Share this hill" works on an original too.
- While a hill is being made, the year can't be run, and Undo is for the ground alone. B picks a boulder, and G long grass.
- If another tab changes the hill that you're changing, each part that you haven't touched follows it. If it deletes the hill, any unsaved work stays, and Save adds it as a new hill.
- A flip is refused even where the mirror would turn a blue ribbon to gold, since no year won that, and it couldn't be flipped back.
- A ribbon is kept with the first orchard that won it gold, or a later one of yours that became the known gold. A blue one is kept with the latest. That's the orchard that a flip tries in the mirror, whatever is planted now. So a win on a flipped hill can stop it from being flipped back.

## Limits

- **A save that doesn't fit its hill is dropped.** Only an edit by hand, a change to an original, or a failed save in an earlier version makes one. The hill starts afresh without a word, and the next change writes over it. A made hill's planting that this version saved keeps the pieces that have room instead. One unknown original in the cellar, or damage to the cellar's JSON, hides all of its bottles and the originals' ribbons, though the browser keeps a copy of the text. A version of the page from before made hills can't read a cellar that has one's bottles.
- **An earlier version of the page doesn't see what this one saves of a hill,** unless it's deleted. Each made hill and each planting now has a key of its own. The two lists that earlier versions kept are still read, for whatever has no such key. So once a hill or a planting has been saved here, what an earlier version does to it is ignored.
- **A version of the page from before flips misreads a flipped hill's planting.** The save counts a hill's flips, and keeps its planting the way round that it was before any. That makes a flip a single save, which can't half fail.
- **A link hides its known gold from a glance, and not from a programmer.** It's base64, since the receiving page has to read it.
- **A save that fails waits in its tab, and so does all that you then do to that hill.** The page says so, and tries again when any hill is next saved, or at "Try again". What's waiting is lost if the tab is closed or reloaded first, or if another tab saves that hill or its planting. The hill is then as it was before, less any pieces that you agreed to lose.
- **A browser that crashes can lose its last minute of saves.**
- **If two tabs save the same thing at once, the later save wins.** That's one hill with its ribbon and known gold, one hill's planting, or the cellar. So of two years that end together, one may lose its bottles, and its ribbon if it's an original's. If one tab plants a hill as another changes it, the pieces that have no room go without a question. A link that's opened twice at once may add twins.
- **"At once" can be half a second, or more on a slow device.** A tab doesn't see others' saves while it's busy, and it's busiest as it loads a link. On a desktop computer, that lasted up to 0.2 seconds in a fresh browser, and 0.5 with fifty of the largest hills.

## What's proved, and what's only tested

The proofs cover every orchard, and are about the answers that the rules work out. **What the page draws, what it saves in the browser, and what it writes in a link are only tested,** for every rule. It's also only tested that a save or a link gives back what was put in, and that the page hands the rules the right hill and planting. An apple's roll is proved to end without a crash. The other proofs say that an answer is right if one is given.

| Rule | What's proved | What else is only tested |
|-|-|-|
| 1. Fruit | A tree has four apples for each week in which the rule is met, and no others. A hive reaches two steps. Planting more never costs a tree its pollen. A bare tree really lacks what it's said to. Two varieties of one taste never bloom together. | Which weeks each variety blooms in. |
| 2. Every apple | Each apple that grew is counted exactly once, in the press that it rolled to or in the grass, and no other apple is. The count in the grass on each plot is true. Those and the presses' counts add up to all the apples. | The tally and the tree book. Which apples have arrived while a year runs. |
| 3. Labels | Each press that caught apples has one bottle, and no other has any. A bottle lists each of its trees once, with the true count. Its totals by variety and by taste are true too. | Grouping a label's trees under their variety. |
| 4. Rolling | Each step and each stop is one that the rule allows. As many apples go each way as the rule says, however many times they bounce. | |
| 5. Taste | A blend is named for the taste with the most apples, and a tie goes as the rule says. | Which taste each variety has. A label's name and tasting note. |
| 6. Orders | An order is filled just when one press has its taste, enough apples and its wish. No press can fill two orders, on an original or a made hill. Of the presses that fill an order, the one chosen has the most apples, and then comes first by letter and number. A year wins a ribbon just when every order is filled, and gold just when the grass is clear too. | What a customer says of an unfilled order. |
| 7. Planting | A planting never uses more than the shed has, or disturbs the ground. No shed has a boulder or long grass. Planting, digging up or moving a piece succeeds just when it should. Like turning a hedge, it changes only its own plots, and nothing if it's refused. A whole list of pieces is accepted just when a player could have planted it on that hill, and gives exactly those pieces. | Each original's layout. |
| 8. Links | A link's made hill is accepted only if it's within the limits, and comes with an orchard that wins gold from its shed. Any hill's known gold wins gold from its shed. | That a good link is accepted, and a damaged one noticed. That the hill is given the link's gold. Keeping the sender's gold out of sight. |
| 9. Ribbons | A made hill's ribbon can always be won on its present ground, shed and orders. A change keeps the ribbon and the known gold if only the name or story is new, and otherwise takes both. A year leaves the best ribbon, and the gold with the fewest pieces. A sender's gold wins no ribbon. | That it was a year run here which won the ribbon. That a change empties Undo. |
| 10. Other hills | Nothing. | That no other hill, and no bottle, is altered. |
| 11. Flips | Mirroring any ground or planting twice gives it back, and a mirrored planting fits its mirrored hill. A flip mirrors the ground and the known gold, and keeps the ribbon, name, story, shed and orders. It's refused just when the orchard kept with the ribbon, or the known gold, wouldn't win the same in a mirror. The hill then stays as it was. | That your planting flips with the ground, and Undo is emptied. Which orchard is kept with a ribbon. That a flip straight back is never refused. |
| 12. A flip and other hills | Nothing. | That no other hill, no other hill's planting and no bottle is altered. |
| 13. Two tabs at once | Nothing. | Every pair of eight things that two tabs can do to different hills, with neither seeing the other's save. |
| 14. Failed saves, and flips elsewhere | Nothing. | That what's saved is the hill as it was when last there was room, over random steps. That flips in the middle of a change end as they would have after it. |
| 15. Old saves | Nothing. | A save that the previous version wrote, with a flipped hill, a friend's hill and a bottle. |

For rules 10 and 12, the compiler does check that only the end of a year calls `cellar.record_year`, and that `game.flip` never calls `write_plan`. Those are the usual ways to save bottles and a planting, but other code could write to the same saves. The tests take random steps on twin hills, and compare the browser's saves.

These are proved too.

| Subject | What's proved | What else is only tested |
|-|-|-|
| Limits | No made hill is outside the limits. The check that Save uses accepts a hill just when it's within them. | That the hill is the one that was typed. |
| A changed hill | The pieces that stay are those that "Changing and deleting" says. | |
| The cellar | Recording a year puts its orchard first, ahead of the nine latest others. Each original keeps the best ribbon that it has won. | When a year is recorded. |
| Clearing and deleting | Each happens only after a yes to a question that names the hill. | That it then acts on that hill, and no other. |
| Replacing your work | A link or a bottle replants a hill only after a yes, or once the page has found no work to lose. Save changes a hill only after a yes, or once it has found no piece to dig up. | Finding that work and those pieces, and what the questions say. All that Undo, Redo, a flip or another tab does to a planting. |
| Copying a link | No pop-up notice says "copied" unless the browser has just copied something. | That it's the right link. Showing the link if the browser refuses, for which the test uses a fake. |

The rest is only tested too: clicks, drags, pinches and keys; where the focus goes after a year; the layout on a phone; that no number is covered, on crowded hills at five widths; two tabs at once, even when one hasn't heard of the other's save; asking before unsaved changes are left; and that every original can be played for gold. The solutions are in site/src/rules/helpers.tests. After every event, the page's tests check that the planting on show belongs to its hill, and is the one that's saved. Undo and Redo are compared with a plain model, over random steps on three hills that another tab changes too. Nobody has tried the page with a screen reader.

A claim and its code could share a mistake, so site/src/rules/model.tests works out a whole year in another way. It's compared with the rules on scattered orchards, and with the page's labels, cellar, tags, tally and tree book on every original.

Old saves, links and bottles depend on each original's ground and shed, the blossom weeks, the tastes, the labels' names and the words of a save or a link. Tests pin all of those, and the whole bottles of 108 orchards, so that a change is noticed. That an old bottle never changes rests on those tests, and isn't proved.

## The code

| In site/src | What it has |
|-|-|
| rules/ | The rules and the hills, with no vars or views. streams.stet is only for proofs, and words rule 4 as counts |
| estate, game, hands, almanac, cellar | The state: the list of hills, the plan, the tool and the pointer, the time of year, and past years |
| saves | What the browser keeps of each hill, under keys of its own |
| making, board | The hill that's being made, and whether the picture shows that or the game |
| sharing, replanting | Links, and bringing in a whole orchard from a link or the cellar |
| scene/ | The picture of the hill |
| panels/ | The shed, the orders, the bottles, the maker's form and the dialogs |

It uses Stet's look, icons, dialog, menus, toasts, tooltips, shortcuts, extra/data_table and extra/undo. It leaves three parts that might have fitted. storage.records has a key for each item, but loads after the page opens, and can't be asked for another tab's latest save just before a change. extra/zoomable takes drags, double clicks and the arrow keys, which the hill needs for planting. And Spring and Fall aren't widgets/tabs, since they recolor one picture and have no panels of their own.
