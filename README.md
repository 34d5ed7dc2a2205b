# The Cider Hill

The Cider Hill is a puzzle game about an orchard that has to work twice a year. In spring, a tree needs a partner near the same beehive, or it bears no fruit. In fall, the apples roll downhill, and you steer them with hedges into presses, which bottle sweet, sharp or bitter cider for your customers. Varieties that taste alike never bloom together, so what spring brings together, fall has to keep apart.

There are eight original hills. Home Farm is a sandbox, and the other seven are puzzles. You can also make hills of your own, and send them to friends. The game is a web page of HTML and SVG, written in Stet. It has no server, and keeps your orchards, ribbons and bottles in your browser.

## How to run it

You need Stet, and Node 22.15 or later. Run this in the project's folder, and open the address that it prints.

    stet run --watch

## How to play one year

The hill's columns are lettered from A to K, and its rows are numbered from 1 to 7. To plant something, pick it from the shed and click a plot. This is how to win the first puzzle.

1. Click "Home Farm" to open the list of hills, and choose **The Lonely Tree**. Its Dawn Blush at F2 has never fruited, and Granny Tuck wants a sweet cider of 8 apples or more.
2. Pick the **Hive**, and click **G2**. Then pick the **Rusty Monk**, and click **H2**. The two trees share a hive and two blossom weeks, so each is tagged with a crop of 8.
3. Pick the **Press**, and click **F4**, which is downhill from the Dawn Blush.
4. Click **Run the year**, and watch it or click "Skip to the cider". Pressing day shows one bottle, and says:

       16 apples fell: 8 pressed, and 8 left in the grass.
       Sold to Granny Tuck
       8 Dawn Blush from F2
       Every order filled. A blue ribbon!

5. A gold ribbon also needs the grass to be clear. Click "Back to the hill", put a second **Press** at **H4**, and run the year again.

       16 apples fell: 16 pressed, and 0 left in the grass.
       Every order filled. A gold ribbon!

You can drag a piece to move it, click a hedge to turn it, and right-click a piece to dig it up. Point at a tree to see its partners, or why it's bare. The page's "How to play" lists the keys.

## What's proved, and what's only tested

**The game's own rules are proved, for every orchard. What the page draws, saves in the browser or writes in a link is only tested.** It's also only tested that the page hands the rules the right hill and planting. The proofs say that an answer is right if one is given, and an apple's roll is also proved to end without a crash. The numbers below are those of [the rules](#the-rules).

These are proved.

- **A year (1 to 6).** Each tree bears just the apples that it should, and each apple rolls as the rule says and is counted once. Each bottle has the true counts and the right taste. An order is filled, and a ribbon is won, just when it should be. The right bottle is chosen for each order, and none fills two.
- **Pollen.** Planting more never costs a tree its pollen, a bare tree really lacks what it's said to, and two varieties of one taste never bloom together.
- **Planting (7).** Planting, digging up or moving a piece succeeds just when it should, and changes no other plot. A whole orchard is accepted just when a player could have planted it.
- **Made hills (8, 9).** A hill is accepted just when it's within the limits. Its ribbon and its known gold can be won on it as it stands, and a link's hill is accepted only with an orchard that wins gold. A change keeps or takes the ribbon, the known gold and each piece as the rules say.
- **Flips (11).** Mirroring twice gives back any ground or planting, and a mirrored planting fits its mirrored hill. A flip keeps the ribbon and the known gold, and is refused just when one of them wouldn't hold in the mirror.
- **The cellar.** It keeps the latest ten orchards, and every hill keeps its best ribbon.
- **Questions.** A hill is cleared or deleted only after a yes to a question that names it. A link, a bottle or Save takes away your pieces only after a yes, or once the page has found none to lose. No notice says "copied" unless the browser has just copied something.

These are only tested.

- **The facts that the rules start from:** each variety's taste and weeks, each original's layout, and that every original can be won for gold.
- **All that you see and do:** clicks, drags, keys, the focus, the layout on a phone, the tags, the tally, the tree book, a label's name and wording, and what a customer says.
- **Saves and links (10, 12, 13):** that they give back what was put in, that a good link is accepted and a damaged one noticed, and that old ones still open. So is all that a second tab or a failed save does, and that no other hill and no old bottle is ever altered.
- **The steps around the proved ones:** Undo and Redo, saving the hill that was typed, finding the pieces that you'd lose, acting on the hill that was asked about, flipping your planting with its ground, choosing a ribbon's orchard, giving a hill its link's gold, and when a year is recorded.

The page has been tried only in Chromium, and never on a real phone or with a screen reader. Stet's pages are experimental.

## The rules

The numbered rules must always hold, and the code refers to them by their numbers. The first three come from the brief, in SPEC.md.

### A year

1. **A tree bears fruit only when a compatible partner shares both a hive's range and a blossom week.** Any other variety is compatible. A hive reaches two plots, and both trees must be near the same hive. A tree bears four apples for each such week.
2. **Every apple ends in one press or stays in the grass.** Each plot where apples stay has a tag with their number. Once they're down, the tags on the grass and on the presses add up to the apples that grew.
3. **Each label lists the exact apples that went into it,** by variety and by tree. A variety that came from several trees has its total too.
4. **An apple rolls straight down.** A hedge sends it to one side, and a press, long grass or the edge of the hill stops it. A trunk, a hive or a boulder splits the apples that have come the same way from one tree: half go to each side, and an odd one goes left. Nothing is left to chance.
5. **The taste with the most apples names a blend.** In a tie, bitter beats sharp, and both beat sweet.
6. **An order is filled from a single press.** One for 2 varieties means two or more, and so on up to 6. If several presses fill it, the customer gets the bottle with the most apples, and in a tie the first by letter, then by number. Pressing day marks that bottle, and lists each unfilled order with what its customer says.

A year that fills every order wins a blue ribbon, or a gold one if it leaves no apple in the grass. Once a hill has its gold, its orders say so, with how many apples will fall and how many will be lost.

### Planting

7. **You can't plant more than the shed has, or disturb what was on the hill before you.**

- "Clear the hill" always asks first. A link or a bottle asks before it replaces what you've planted.
- Each hill has its own Undo and Redo, which never change another hill or erase what another tab planted. They last until the page is reloaded, another tab plants that hill, or any tab flips it or changes its ground, shed or orders.
- Escape or a second finger calls off a drag. After a year that began with the focus on a plot, the focus goes back there.
- From 320 pixels up, on any orchard, every number on the hill is whole and uncovered. On a phone, the tags are larger, have two lines and keep to their own plots, but apples that stay at a tree have their tag over the edge of the hill.

### Sharing

8. **Every hill that a link brings can be won for gold from its own shed.**

"Share this hill" copies a link to any hill by itself, and "Copy link" sends your planting too. If the browser won't copy a link, it's shown in a field.

- A made hill's *known gold* is the orchard with the fewest pieces that has won gold on it, in a year run here or by whoever sent it. The orders give that number. A made hill can't be shared until it has one.
- Either link carries the known gold, but doesn't spell it out, and the receiving page checks it and never shows it. A link that's damaged or outside the limits, or whose orchard doesn't fit the hill and win gold, is refused and changes nothing.
- Any other link opens its hill, and one from "Share this hill" leaves the planting alone. The hill has the link's known gold, even if another tab changes, flips or deletes it while the link's question is open.
- A link adds its hill, without a ribbon, unless a listed one is the same in every part, name and story included. Of several such twins, it opens the one on show, or else the oldest made one. The originals count too, so a link to an unaltered copy of one opens the original in a fresh browser.

### Making, changing and deleting a hill

9. **A hill's ribbon was won on its present ground, shed and orders.** One that came through a flip counts, since its orchard still wins it in the mirror.
10. **Making, changing, flipping, deleting or receiving a hill never alters or loses another hill or its planting,** even when another tab saves at the same moment. Nor does it alter a bottle in the cellar.

"Make a hill" starts from nothing, and "Copy this hill" from any hill's name, story, ground, shed and orders. Made hills, yours or a friend's, follow the originals in the list, oldest first. Each plays by the same rules, with its own planting, ribbon and bottles.

The ground takes any piece on any plot, with planting's clicks, drags and keys. B picks a boulder, and G long grass. Meanwhile the year can't be run, and Undo is for the ground alone. Nothing changes until Save, and leaving with unsaved changes asks first. Save drops the spaces around a text, and refuses anything outside these limits, saying why beside the field. A character is a Unicode code point, so 🍎 is one, and a flag is two.

| Part | Limits |
|-|-|
| Name and story | 1 to 40 characters, and up to 200 |
| Shed | 0 to 9 of each sapling, of hives and of presses, and 0 to 30 hedges |
| Orders | One to three, no two for one taste |
| An order | A customer of 1 to 30 characters, a taste, 1 to 500 apples, and a wish: any blend, unmixed, or 2 to 6 varieties |

- Only a made hill can be changed, flipped or deleted. Deleting asks first, by its name.
- A new name or story disturbs nothing else. Any other change takes away the ribbon and the known gold, even if it only renames a customer or reorders the orders.
- The planting stays, except for pieces on plots that the new ground takes, and then, where the shed is too small, the last of that kind by letter, then by number. Save asks before it removes any, and names their plots.

### Flipping

11. **Flipping twice gives back the same ground and planting.**

"Flip this hill" mirrors the ground and the planting together, and saves them with no question. Columns A and K change places, as do B and J and so on, and left hedges become right ones. The name, story, shed, orders and place in the list stay, and the ribbon and the known gold come along. Old links still mean the hill as it was.

- A mirror image isn't always the same puzzle, since an odd apple goes left on both, which takes three bounces or more. A flip is refused if the ribbon's orchard wouldn't win the same one in the mirror, even a better one, or if the known gold wouldn't win gold. The page says why, and changes nothing. A hill that has neither can always be flipped.
- A gold ribbon's orchard is the first that won it, or a later one of yours that became the known gold. A blue one's is the latest. What's planted at the time makes no difference, so a win on a flipped hill can stop it from being flipped back.

### The cellar

The cellar has the bottles of your last ten orchards. A bottle always has the name, the hill's name and the apples that it had on its pressing day. The cellar keeps orchards and works their bottles out again, so no change to a hill or a rule may alter what an orchard gives.

Replanting a bottle uses the hill as it was that day, and adds it unless a twin is listed. Of several twins, it goes to its own hill, or else the oldest made one. A hill that it adds has no ribbon, and no known gold until a year wins one. Twins share one rack for the same orchard, unless one is an original.

### Saves and other tabs

12. **Neither a failed save nor a flip in another tab costs a saved piece, or leaves a planting facing the other way from its ground.**
13. **All that a browser has saved, and every old link, opens as it did.**

- Every tab follows what the others save, and one whose hill is deleted goes to Home Farm. Hills that arrive in two tabs at once may be listed in either order, but alike in every tab.
- If another tab changes the hill that you're changing, each part that you haven't touched follows it. If it flips the hill, your unsaved ground flips too, and its Undo and Redo are emptied. If it deletes the hill, any unsaved work stays, and Save adds it as a new hill. A new hill or a copy that isn't saved yet follows nothing.
- A save that fails waits in its tab, and so does all that you then do to that hill. The page says so, and tries again when any hill is next saved, or at "Try again".
- A damaged made hill hides nothing else.

## Limits

- **On the narrowest phones, the year's button is cut off.** It can still be pressed.
- **Straight after a hill is chosen, the game's keys go to the list of hills.**
- **A story's line breaks aren't shown,** though they're kept.
- **A link to an original's orchard that's cut off between two pieces is planted without a word.**
- **A link hides its known gold from a glance, and not from a programmer.** It's base64, since the receiving page has to read it.
- **A save that's waiting is lost** if the tab is closed or reloaded first, or if another tab saves that hill or its planting. The hill is then as it was before, less any pieces that you agreed to lose. A browser that crashes can also lose its last minute of saves.
- **If two tabs save the same thing at once, the later save wins.** That's one hill with its ribbon and known gold, one hill's planting, or the cellar. So of two years that end together, one may lose its bottles, and its ribbon if it's an original's. If one tab plants a hill as another changes it, the pieces that have no room go without a question. A link that's opened twice at once may add twins. "At once" can be half a second while a link loads beside fifty of the largest hills, or more on a slow device.
- **A planting that doesn't fit its hill is dropped without a word.** The hill starts afresh, and the next change writes over it. Only an edit by hand, a change to an original or a save that failed in an older version of the page makes one. A made hill keeps the pieces that have room instead, unless an older version saved them.
- **Damage to the cellar's save hides all of its bottles and the originals' ribbons,** and so does one unknown original in it. The browser keeps a copy of the text.
- **Old saves open, but an older version of the page can't be trusted with new ones.** It may not see what this one saves of a hill, other than its deletion, and what it then does to that hill or planting is ignored here. It may also misread a flipped hill's planting, or a cellar that has a made hill's bottles.

## For programmers

    stet test     # runs the tests, some of them in Chromium, in about ten minutes
    stet prove    # proves the claims

| In site/src | What it has |
|-|-|
| rules/ | The rules and the hills, with their claims, and no vars or views |
| estate, game, histories, hands, almanac, cellar | The list of hills, the planting on show, Undo, the tool in hand, the time of year, and past years |
| saves, save_queue | All that the browser keeps, old saves too, and the writes that are waiting for room |
| other_tabs | `catch_up`, which any action that saves has to call first |
| making, board | The hill that's being made, and whether the picture shows that or the game |
| sharing, replanting | Links, and bringing in a whole orchard from a link or the cellar |
| scene/, panels/ | The picture of the hill, and all that's around it |
| helpers/ | What the page's tests share. The tests are beside this folder, in a file for each subject |

The claims about what the whole page may do are in app.stet. After every event, the page's tests also check that the planting on show belongs to its hill, and is the one that's saved.

Some checks are kept apart from the code on purpose, so that one slip can't change both. They're the spec functions, rules/model.tests, which works out a whole year in another way, and the model of Undo in undo.tests. So are the pinned texts of old saves and links, each original's ground and shed, and the bottles of 108 orchards. Old saves and bottles rest on those, so never update one to make a test pass. The originals' solutions are in rules/helpers.tests.

The page uses Stet's look, icons, dialog, menus, toasts, tooltips, shortcuts, extra/data_table and extra/undo. It leaves three parts that might have fitted. storage.records has a key for each item, but loads after the page opens, and can't be asked for another tab's latest save just before a change. extra/zoomable takes drags, double clicks and the arrow keys, which the hill needs for planting. And Spring and Fall aren't widgets/tabs, since they recolor one picture and have no panels of their own.
