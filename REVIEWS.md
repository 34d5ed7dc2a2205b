# Reviews

## 2027-01-08, at 7210ff7

Two bugs, both about a made hill's planting. Neither is in the rules of the game.

"Mill Bank" has a Dawn Blush at C1, a Rusty Monk at E1, a press at D5 and long grass at C6, one hive and three hedges in its shed, and one order, for any bitter blend of 8 apples. "The mill's orchard" is a hive at D1, a right hedge at C3 and a left hedge at E3.

### What was tried

All of it was in Chromium, through page tests that aren't committed.

- Twenty random hills of 20 to 77 pieces, against a model written apart from the program. The tags, the bottle that's sold, the ribbon, and the tags after a flip all agreed. A copy of each original flips with its known solution.
- Names and stories with line separators, control characters, quotes and backslashes, through Save, a reload, a year and a link that's followed twice. A link with nothing planted.
- A flip while another tab is changing the hill, a year while another tab has the cellar open, double clicks, keys behind a dialog, and removing the first of three orders.
- A browser with no room to save, during a change and while following a link.
- A list of 69 hills, the longest texts, and a cellar of 110 bottles from hills of 464 apples. Pictures at 1280 and 390 pixels, and of a phone on its side.

A browser's crash, and two saves within a few milliseconds, weren't tried.

### Bugs

**1. A flip while another tab is changing the ground leaves the planting mirrored, and the ground not.**

- **Input.** Win Mill Bank with the mill's orchard. In a second tab, click "Change this hill" and put a boulder at K7. In the first tab, click "Flip this hill". In the second, click Save.
- **The right answer.** The ground and the planting face the same way, whichever that is, and the press's tag says "Bitter 16". Or else the page warns before it saves. README.md says that "the ground and the planting flip together", and the ticket that other tabs follow a flip. Neither the boulder nor the flip disturbs the orchard by itself.
- **What it did.** With no question or notice, the ground goes back to C1, E1, D5 and C6, while the hive stays at H1 and the hedges at G3 and I3. No tree fruits, and Undo is disabled in both tabs. Flipping again doesn't help: the hive goes to D1, and the trees to G1 and I1. Every piece has to be moved by hand. With the boulder at H1 in place of K7, Save asks "Dig up H1?", about a plot that was empty in that tab.

**2. One failed save of a change can cost the whole planting, even what was saved before.**

- **Input.** Win Mill Bank with the mill's orchard. While the browser has no room (`set_storage_full(true)`), change its shed to 4 hedges and Save. The page says that the changes couldn't be saved. Once there's room again, plant left hedges at A1 and A2, and reload.
- **The right answer.** The mill's orchard is still planted, since it was saved before anything failed, and fits either shed. At worst, the new shed and the new hedges are lost. README.md says that only an edit by hand, or a change to an original, makes a save that doesn't fit its hill.
- **What it did.** Mill Bank has its old shed and nothing planted, without a word. The next piece that's planted writes over the saved orchard.

### For the owner to decide

README.md gives or allows each of these, and each was seen.

"Odd Bank" is `odd_draft` in site/src/rules/helpers.tests.

- **A flip can be one way,** though the ticket says that flipping again is the way back. Flip a new Odd Bank, and win gold with hives at E1 and H3 and a press at G4. The flip back is refused.
- **A flip can be refused for an orchard that's no longer planted.** Win Odd Bank with hives at D3 and G1 and a press at C4. Win it again with a hive at G1, a press at D3 and a left hedge at A1, which wins gold in a mirror too. The flip is still refused, since that has no fewer pieces. The page doesn't say that a smaller win would help.
- **A link to an unaltered copy of an original acts on the original.** "Copy link" on a won copy of The Two Sisters plants its solution on a friend's own Two Sisters, and adds no hill.
- **A link to an original's orchard has no check for damage.** `/?hill=two_sisters&plan=D6:left,E3:hive`, as one that's cut off between two pieces would be, is planted without a word.
- **Damage to the cellar's save hides every bottle, and the originals' ribbons.** With its last character gone, the cellar says "Only cobwebs so far", and nothing says why.
- **Rolling the page back to before flips** shows a flipped Mill Bank with its press at H5 and its hive at D1.

## 2027-01-08, again, at a593e1f

Three more bugs. The first loses a hill, and the other two are small. The code hasn't changed since the review above, so its two bugs still stand. Mill Bank and the mill's orchard are as they are there.

### What was tried

This time it was the built site, in Chromium with real windows, clocks and storage, driven by scripts that aren't committed.

- Saves in two tabs from 0 to 500 ms apart, and a change in one tab while a link's question is open in another.
- A browser that's killed just after a flip and a change. It lost both, as README.md allows, and the hill came back whole. Storage that's blocked, or cleared from outside. Back to a page whose hill was flipped meanwhile, and a reload with unsaved changes.
- In the maker: signed, huge and full-width numbers, composed Japanese text, half an emoji, and the game's keys inside fields and menus.
- Links with extra parameters, bad escapes, a full stop at the end, and a good checksum on an impossible wish.
- Drags on a scrolled page, out of the window, and broken by a right click or by Y. Double clicks on a dialog's button that lies over a plot. Sorting the tree book.
- Fifty hills of 464 apples: the page loads, and a hill flips, in under a second.
- Whether tags cover each other, on 60 random orchards at 1280 and 390 pixels. Dark mode, and a phone of 320 pixels.

Other browsers, a real phone and a screen reader weren't tried.

### Bugs

**1. A link that's loading in one tab erases a hill that another tab has just saved.**

- **Input.** In a fresh browser, open the links to two different made hills in two tabs, up to 100 ms apart, as opening a folder of bookmarks would. Or fill in "Make a hill" in one tab, open a made hill's link in another, and click Save 50 to 100 ms later. It takes real tabs in a real browser.
- **The right answer.** Both hills are listed. Rule 10 says that receiving a hill never alters another. README.md excuses only two saves "within a few milliseconds", and these were up to 145 ms apart. With ten made hills in the list, they were up to 395 ms apart.
- **What it did.** Only one hill is kept. The other's tab goes to Home Farm without a word. If that hill was the player's own, its form has closed, and nothing brings it back. With two links opened 50 or 100 ms apart, one was lost in 23 tries of 24, and with Save, in 8 of 8.

**2. A link's hill can arrive without its known gold.**

- **Input.** Win Mill Bank with the mill's orchard. In a second tab, follow a "Copy link" link to Mill Bank with only the hive at D1 planted, and leave "Plant the shared orchard?" open. In the first tab, flip the hill. In the second, click "Plant it". Renaming or deleting the hill in place of the flip does the same.
- **The right answer.** The link's hill is added, gold can be won with 3 pieces, and it can be shared. README.md says that either link carries the known gold, and only a hill that a bottle brings back comes without one.
- **What it did.** It's added as hill 10 of 10, and says "This hill can't be shared until you've won gold on it."

**3. On a phone, a press's tag can hide a tree's number.**

- **Input.** At 390 pixels wide, open `/?hill=home_farm&plan=I3:dawn_blush,J1:rusty_monk,I2:hive,J2:press`.
- **The right answer.** The tree at I3 shows its crop of 8, so that a player can see that it fruits. README.md says that the layout on a phone is tested, and gives no such limit.
- **What it did.** The "Bitter 8" tag of J2 covers the whole number. Tags on the grass cover part of one too, so that a 12 beside "15 lost" reads as 1. Of 60 random orchards of 34 pieces, 13 had a number at least 30% covered at 390 pixels, and none did at 1280.

### For the owner to decide

Each of these was seen.

- **The game's keys don't work straight after choosing a hill.** The focus stays on the list, so P opens it again and picks no press. The next click on a plot only closes it.
- **"With 2 varieties in it" means two or more.** A blend of three fills that order. The wording has a plus for the apples and none for the varieties, and README.md doesn't say which is meant.
- **A story's line breaks aren't shown,** though its field takes them.
- **On a narrow phone, the year's button is cut off.** At 320 pixels, "Run the year" loses 17 of them, and "Skip to the cider" up to 31. At 360, the second loses 5. Both can still be pressed.
