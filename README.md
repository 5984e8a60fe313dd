# Outwit the Floor Inspector

This is a puzzle about Wang tiles, played on a web page. You design up to eight square tiles. The inspector hunts for the smallest block of them that can repeat in every direction, and his find spreads across the room. You score its area, from 1 to 36, so the aim is a floor that repeats as late as possible.

## How to play

You need Stet, and Node 22.15 or later. Run this in the project's folder, and open http://127.0.0.1:8080.

    stet run --watch

1. Pick a color, and click an edge to paint it. Click it again to flip it between a tab and a notch. The buttons under a tile turn, copy or remove it.
2. Watch the dry run in the room, which lays your tiles loosely as you work. On the workbench, a `!` marks an edge that nothing fits.
3. Press Call the inspector. He crosses off sizes on his clipboard until one repeats. To have him try one size first, choose it there.

To aim at a floor of your own, switch the room to My plan. Pick a tile there and click cells to lay it, or pick Empty to clear them. Mend the clashes by hand, or fill every cell and press Fit my tiles.

The pattern book collects your floors, Share copies a link to your design, and Rules and hints has tricks, keys and the meaning of his marks.

### An example

1. Run `stet run --watch`, and open http://127.0.0.1:8080 for the first time. The workbench has three tiles, A, B and C.
2. Press Call the inspector. They make stripes, so he finds a 3 × 1 block and stamps "Score 3".
3. Press Gold, and click the bottom edge of A. Press Red, and click the bottom edge of B. Press Blue, and click the bottom edge of C.
4. Press Call the inspector again. Each row now has to shift by one tile, so his smallest block is 3 × 3, and he stamps "Score 9".

## Rules that always hold

A rule that has an exception links to it under [Limits](#limits). Your *design* is your tiles and your plan together.

- Every block shown matches along all its inner edges and across its opposite sides.
- A block is called his smallest only after every smaller size up to 6 × 6 has been ruled out, for all the tiles on the workbench.
- Only a finished search earns a score. One that's unfinished is undecided, whether you stop him, change a tile while he works, or his shift of 3,000,000 steps runs out.
- The verdict on show is about the tiles that are on the workbench, so changing them takes it away.
- A size that you choose is the first that he tries. He says that your tiles make a block of it, or make none, only when that's so.
- Adding or removing a copy of an earlier tile never changes his verdict, his clipboard, his floor or your score, if you let him work to the end. Removing the [first of two copies](#the-end-of-his-shift) can.
- The plan never affects his search or your score.
- A plan is said to repeat just when it's full and every joint matches, across its opposite sides too. After Fit my tiles, it repeats.
- One Undo brings back your design as it was, though it goes by [another order after a reload](#undo-after-a-reload).
- When the page says that Undo brings back your own design, it does, even after a crash, with [two exceptions](#a-crash).
- Adding or removing other tiles never changes the tile in your hand, even by Undo or Redo, [as far as those can tell](#your-hand-after-undo).

## The other rules

### Tiles and blocks

- Two edges match when a tab meets a notch of its color. You fix which way each edge and each tile faces. He never turns a tile, but may repeat it or leave it out.
- A block is a rectangle of up to 6 × 6 that repeats in straight rows and columns. A shifted repeat, like bricks, doesn't count. Nor does one with a longer side, even if it has fewer tiles, as a 7 × 2 has beside a 4 × 4. So the tag says "His smallest", and his report names the 6 × 6 unless the block is 1 × 1.
- Smaller means fewer tiles. His usual order is from the smallest up, and the wider first of two sizes with the same area.
- If he rules out all 36 sizes, there's no block and no score. He doesn't say whether the tiles could cover a floor in some other way.
- His clipboard crosses off the sizes that he has ruled out, and circles his smallest. Stopping him leaves it as it was. He works [slowly in a hidden tab](#a-hidden-tab).
- The dry run and his half-laid attempts aren't blocks. Like your plan, they're never framed, spread or scored as his.
- Two tiles are copies when all four edges are the same, as they now face. He uses the first of them and its letter, while the dry run may lay any. Copies stay on the workbench, in links and in what's saved, and count toward the eight tiles and against par.

### Choosing a size

- Choosing a size calls him afresh, and does nothing while he's searching. The choice is for that visit alone, and isn't saved, shared or a step for Undo.
- He tries that size, and then the others in his usual order. As with any visit, you can stop him, it ends with his stamp, and it counts for the book. He has just one shift, so [a choice can cost the score](#the-end-of-his-shift).
- His report first says "He's trying 4 × 4 first, as you asked." Once he has settled the size, it says "Your tiles make a block of 4 × 4.", or he crosses it off and it says "Your tiles make no block of 4 × 4." That answer stays until the tiles change or he's called again.
- A block of your size is in the room at once, tagged "As you asked", and he rests on it for two seconds unless it's 1 × 1. It stays until his smallest takes its place, even if he ends undecided.
- That block isn't spread, circled or scored until he has ruled out every size that usually comes before it. Until then its size is marked "has a block", and it keeps that mark if he finds a smaller one.
- If his shift ends before he has ruled out those sizes, he says just "Five o'clock.", and his report adds "He may finish if you call him without choosing a size." At the end of any other shift, he tells you to bring fewer tiles.

### Your plan

- A plan is a grid from 1 × 1 to 6 × 6, and is at first an empty 3 × 3. Resizing keeps the top left cells, and new cells are empty.
- A cell follows its own tile, even a copy, as that's painted or turned. Removing a tile empties its cells, and the others keep their tiles under their new letters.
- Each cell has a joint at its right and one below, which wrap round to the opposite side, even onto the same cell. A joint of two laid cells that don't match is a clash. It's counted once, and has a cross at both ends if it wraps.
- Fit my tiles needs a full plan, and repaints just the tiles that are in it, even if it already repeats. Edges that joints tie together, directly or through others, form a group. Row by row, each new group's right edges become the next of blue tab, red tab, gold tab, blue notch, red notch and gold notch, starting over after six, and its left edges get the match. Bottom and top edges go the same way, from blue tab again.
- He may find a smaller block than your plan. Switching the room, or changing only the plan, even by Undo, neither interrupts him nor takes his verdict away. A fit that changes a tile is a change of tiles.
- The page opens on the floor, or on My plan if its link has a plan. After that the room is switched only by you, or to the floor by a call.

### Your hand

- Your hand has the tile that a click lays in the plan, and keeps that tile when its letter changes. Empty stays Empty.
- If you remove the tile that you hold, you keep its letter, or get the last tile if there's no such letter. The same goes for opening a link or a floor from the book, and for undoing or redoing that, [until a reload](#your-hand-after-undo).

### Undo and saving

- Undo and Redo cover the tiles and the plan in one history. A fit is one step, as is a removal with its emptied cells. What changes nothing is no step.
- The browser keeps the book, and the last 1,000 designs that were on the workbench in [any tab](#two-tabs). The page opens with the latest, and [Undo goes back through the others](#undo-after-a-reload).
- An empty plan's size is saved too. Whatever earlier versions saved still loads, and a design that was saved with no plan has an empty 3 × 3.
- A tab shows the latest design until you first use it, and then keeps to its own.
- The book and the designs outlast [a crash](#a-crash) of the browser, and come back a moment after the page opens. A link, or anything else that you do in that moment, goes on top of them, so Undo reaches them all. A link's notice waits until then, and is left out if you've already changed its design.

### Links and the book

- A link looks like `?tiles=BRbg-GBgr-RGrb&plan=ABx-BAx`. A tile is its edges' colors, clockwise from the top, with a capital for a tab. A plan is its rows from the top, with x for empty.
- Share adds the plan only if it has a tile, and a link without one opens an empty 3 × 3.
- A link is refused whole if its tiles are missing or can't be read, or if its plan has uneven rows, a side outside 1 to 6 or a letter with no tile.
- The book has a place for each of the 18 possible scores, and replaces a floor only with one that has fewer tiles. It gives a star for using no more than [par](#par). Opening a floor puts its tiles on the workbench and its block in the plan.

### Keys

- In the plan, the arrows move, 1 to 8 lay A to H, and Delete empties a cell. Letters don't lay tiles, since B, R, G and F select tools.
- On the clipboard, Tab stops once, the arrows move, and Enter or Space chooses.
- One press of I calls or stops him once, however long it's held. A held Undo or Redo repeats.

## Limits

### The end of his shift

The order of the tiles changes how many steps he needs, and removing the first of two copies can change that order. `?tiles=RbGB-GbGB-GbrB-RbBg-bbRB-bbrB-gGBB-RbGB` scores 25, and still does without H, but without A it's undecided. A hard size that you choose can also use up steps that he needed for a smaller one.

### A hidden tab

He's slow in a hidden tab, where a search of a few seconds can take minutes. He speeds up when you come back, and the score is the same.

### Undo after a reload

After a reload, Undo goes by when each design was last on the workbench, and not by the steps that you took. So if you add two tiles, press Undo and reload, the next Undo brings the second tile back.

### Your hand after Undo

Undo and Redo go by the tiles before and after. If a copy comes or goes among copies that stand side by side, and you hold one of them, you may be left with any of them. After a reload, or in a tab that follows another, a link or a floor that differs by just one added or removed tile is taken for that addition or removal.

### Two tabs

If two tabs save within a few milliseconds of each other, one of the saves may be lost.

### A crash

A design that another tab saves while your work is coming back is taken for part of it, so Undo gives that first. And if the browser's database hasn't opened after about 20 seconds, what the crash took doesn't come back, so Undo gives an older design.

### Par

Par is the fewest tiles that are known to earn a score. A search of all sets of up to five tiles found none that beats it, but that isn't proved.

### Browsers

Stet's pages are experimental, and this one has been tried only in Chromium.

## What's proved, and what's only tested

These are proved for every set of tiles and every plan.

- **Blocks.** Every block matches inside and across, and every grid of up to 6 × 6 that does so counts as a block. Tiles that touch in the dry run or in his attempts match, and an edge is called unmatched just when no tile fits it.
- **His search.** He goes in the order given above, never panics, and rules out a size only if it has no block. No size before his smallest has one. Until he finishes, he's undecided and there's no score, and left alone he stops short only when his shift ends. His marks agree with what he has found.
- **The verdict.** The score is the area of his smallest block. His search and his verdict are about the tiles on the workbench, and a change of the plan alone leaves them as they were.
- **A chosen size.** His answer is true, and stays for the visit. His advice at the end of a shift follows its rule, and the choice doesn't change the score if he finishes both with it and without it.
- **Copies.** A later copy changes neither his steps nor his verdict, and the order of the tiles doesn't change the score if he finishes both times.
- **Your design.** Painting, turning, adding or removing a tile changes no other, and cells follow their tiles. A plan is said to repeat just when it's a block, and does repeat after a fit. One Undo takes back the latest change, and Redo restores it.
- **Your hand.** It follows its rule through an edit, a link or a floor. An Undo or Redo of an edit that adds or removes one other tile leaves the same tile in it, or a copy.
- **What's kept.** A design reads back from its code. The list of designs drops only its first, and only when it's full. For each score that the saved finds earn, the book has one with the fewest tiles.

Everything else is only tested, and that includes the following.

- The proofs don't cover the page itself: what it draws and says, what each button and key does, and that it keeps him at one search from frame to frame. Tests read its drawings back, and try phones and high contrast.
- Saving, opening links, two tabs, Undo beyond one step and the recovery from a crash are only tested. The recovery relies on Stet answering about a file only once everything has come back. Its guides don't promise that, so test/crash.mjs kills a real browser to check.
- So are which sets he finishes within a shift, that every par can be met, that the book finds the same floor again without your chosen size, what an edit does to its own tile, which colors a fit gives, and which joints clash in a plan that doesn't repeat.

No rule rests on a check at run time. If one of Stet's own guards fails, that event is dropped and the page goes on.

## The code

    stet test --scripts  # runs the tests and the scripts in test/, and needs Chromium
    stet prove           # proves the claims
    stet release         # writes the site to site/dist

The code is in site/src, with tests and styles beside the files that they belong to. The tests share helpers.tests, page_helpers.tests and drawing_helpers.tests. Spec functions, the tests' slow models and drawing_helpers.tests are kept apart from the code that they check, so that one slip can't change both.

| Part | Files |
|-|-|
| Rules | tile, copies, shape, block, search, inspection, marks, plan, joints, fit, design, hand, game, move, recent, code, plan_code, hints, dry_run, book |
| State | bench, recovery, visit, progress, commands, sharing |
| Views | app, workbench, tile_card, room, planner, plan_grid, grid_keys, report, remarks, pattern_book, help |
| Drawings | tile_art, floor_art, portrait, props |

A new edit is a case of `Change` in design.stet. Any other new action on the design is a case of `Move` in move.stet. Both go through `make` in bench.stet, which sees to saving and to crashes.

The page uses Stet's look, icons, dialog, tabs, toasts, tooltips, shortcuts and undo. Four other parts might have fitted, and were left.

- extra/data_table is for rows of records, and neither the clipboard nor the plan has any to sort, filter or type into.
- extra/sortable moves an item from place to place, while a tile is laid in any number of cells.
- widgets/list_keys moves along one list, while the arrows here go both across and down.
- extra/zoomable isn't needed, since the largest block or plan always fits in the room.
