# Outwit the Floor Inspector

A puzzle about Wang tiles, in HTML and SVG. You design up to eight square tiles. The inspector hunts for the smallest block of them that can repeat in every direction, and his find spreads across the room. You score its area, from 1 to 36.

It's written in Stet, whose pages are experimental, and has been tried only in Chromium.

    stet run --watch    # serves the page, and needs Node 22.15 or later
    stet test --scripts # some tests need Chromium, as do the scripts in test/
    stet prove
    stet release        # writes the site to site/dist

## How to play

1. Pick a color and click an edge to paint it. Click again to flip it between a tab and a notch. The buttons under a tile turn, copy or remove it.
2. Watch the dry run in the room, which lays your tiles loosely as you work. A `!` marks an edge that nothing fits.
3. Call the inspector, who crosses off sizes on his clipboard until one repeats.

To aim at a floor of your own, switch the room to My plan. Pick a tile there and click cells to lay it, or pick Empty to clear them. In the grid, the arrow keys move, 1 to 8 lay A to H, and Delete empties a cell. Mend the clashes by hand, or fill every cell and press Fit my tiles.

To send him straight to one size, choose it on his clipboard. Tab stops there once, the arrow keys move, and Enter or Space chooses.

The pattern book has a place for each of the 18 possible scores, and a star for using no more tiles than par. Share copies a link to your tiles and plan, and Rules and hints has tricks, keys and the meaning of his marks. One press of I calls or stops him once, however long it's held, while a held Undo or Redo repeats.

The browser keeps the book, and the last 1,000 designs that were on the workbench in any tab. A design is the tiles and the plan together, so a change to either counts as one. The page opens with the latest, and Undo goes back through the others. Both outlast a crash of the browser. A tab shows the latest design until you first use it, and then keeps to its own. If two tabs save within a few milliseconds of each other, one of the saves may be lost.

What a crash took comes back a moment after the page opens. A link, or anything else that you do in that moment, goes on top of it, so Undo reaches all of your designs. A link's notice waits until then, and is left out if you've already changed its design. There are two limits. A design that another tab saves in that moment is taken for one that came back, so Undo gives it first. And Stet gives up on what the crash took if the browser's database hasn't opened after about 20 seconds.

## The rules that it keeps

- Every block shown matches along all its inner edges and across its opposite sides.
- A block is called his smallest only after every smaller size up to 6 × 6 has been ruled out, for all the tiles on the workbench.
- A repeat with a side longer than six doesn't count, even if it has fewer tiles, as a 7 × 2 has beside a 4 × 4. So the tag says "His smallest", and his report names the limit, unless the block is 1 × 1.
- A block repeats in straight rows and columns. A shifted repeat, like bricks, doesn't count.
- An unfinished search is undecided, and earns no score. That happens if you stop him, if you change a tile while he works, or if his shift of 3,000,000 steps runs out.
- The verdict on show is about the tiles that are on the workbench.
- Adding or removing a copy of an earlier tile never changes his verdict or your score, if you let him work to the end.
- A plan is said to repeat just when it's full and every joint matches, across its opposite sides too. After Fit my tiles, it repeats.
- Only his finished search earns a score, and the plan never affects it.
- One Undo brings back your tiles and plan as they were.
- When the page says that Undo brings back your own design, it does, even after a crash.
- Adding or removing other tiles never changes the tile in your hand.
- A size that you choose is the first that he tries. He says that your tiles make a block of it, or make none, only when that's so.

Two tiles are copies when all four edges have the same color and the same tab or notch, as the tiles now face, wherever they stand.

- A set with copies gets the verdict, clipboard and floor that it would get with only the first of each, however near the end of his shift. In his block, a tile has the letter of the first of its copies. The dry run may lay any of them.
- Copies stay on the workbench, in links and in what's saved. They count toward the eight tiles, and toward a floor's tiles in the book, and so against par.
- There's one limit. Removing the *first* of two copies changes the order in which he tries the tiles, and that can tip a set over the end of his shift. `?tiles=RbGB-GbGB-GbrB-RbBg-bbRB-bbrB-gGBB-RbGB` scores 25, and still does without H. Without A he'd need 3,045,610 steps, so it's undecided.

The brief left these open, so they were decided here:

- "Which way each faces" could mean an edge or a tile, and the player fixes both. Two edges match when a tab meets a notch of its color. The inspector never turns a tile, but may repeat it or leave it out.
- A block is a rectangle of up to 6 × 6. Smaller means fewer tiles. His usual order is from the smallest up, and the wider first of two sizes with the same area.
- If all 36 sizes are ruled out, there's no block and so no score. He doesn't say whether those tiles could cover a floor in some other way.
- The dry run and his half-laid attempts aren't blocks, and are never framed or scored as one.
- Par is the fewest tiles that are known to earn each score. A one-off search of all sets of up to five tiles found none that beats it, but that isn't proved.

## Plans

- A plan is a grid from 1 × 1 to 6 × 6, at first an empty 3 × 3. Resizing keeps the top left cells, and new cells are empty.
- A cell follows its own workbench tile, even a copy. Painting or turning a tile changes all its cells. Removing it empties them, and other cells keep their tiles under their new letters.
- The tile in your hand stays there, under its new letter, when another is added or removed, even by Undo or Redo. If you remove the one that you hold, you get the one that takes its letter, or the last if there's none. A link or a floor from the book keeps the letter in the same way, and so does undoing or redoing it. Empty stays Empty.
- Undo and Redo go by the tiles before and after. So if a copy comes or goes among copies that stand side by side, and you hold one of them, they can't tell which it was, and leave any of them in your hand. Past a reload, or in a tab that follows another, any step that adds or removes just one tile is taken for that, even if it was a link or a floor.
- Each cell has a joint at its right and one below, wrapping round to the opposite side, even onto itself. A joint of two laid cells that don't match is a clash. It's marked with a cross, at both ends if it wraps, and counted once.
- Fit my tiles needs a full plan, and repaints just the tiles that are in it. Edges that joints tie together, directly or through others, form a group. Reading the cells row by row, each new group's right edges become the next of blue tab, red tab, gold tab, blue notch, red notch and gold notch, starting over after six, and its left edges get the match. Bottom and top edges go the same way, from blue tab again. It does this even to a plan that already repeats.
- He ignores the plan, and may find a smaller block. A plan is never framed, spread or scored as his block.
- Calling him switches the room to the floor. Switching the room, or changing only the plan, even by Undo, neither interrupts him nor takes his verdict away. A fit that changes a tile is a change of tiles.
- Undo and Redo cover the tiles and the plan in one history. A fit is one step, as is a removal with its emptied cells, and what changes nothing is no step. Designs that were saved before there were plans have an empty 3 × 3.
- Share adds a plan that has any tile, as in `?tiles=BRbg-GBgr-RGrb&plan=ABx-BAx`: rows from the top, with x for empty. A link without one opens an empty 3 × 3. A plan with uneven rows, a side outside 1 to 6 or a letter with no tile gets the whole link refused.
- Opening a floor from the book also puts its block in the plan.

The ticket left these open. They were decided here, and the owner has agreed:

- A link with a plan opens with the room on My plan. Otherwise the page opens on the floor, and only you or a call switch the room: not the book, Undo or the end of his search.
- An empty plan's size is saved, though a link doesn't carry it.
- A link with a plan and no tiles is refused.
- Digits lay tiles, and letters don't, since B, F and G already pick up tools.

## Choosing a size

- Choosing a size on his clipboard calls him afresh, as Call the inspector does, and he tries that size first. While he searches, choosing does nothing.
- While he's on it, his report says "He's trying 4 × 4 first, as you asked."
- If your tiles make a block of that size, it's in the room as soon as he has it, and his report says "Your tiles make a block of 4 × 4."
- If they make none, he crosses it off at once, and his report says "Your tiles make no block of 4 × 4."
- He goes on through the other sizes in his usual order, and doesn't try that one again.
- Either sentence stays until the tiles change or he's called again. If he's stopped, or his shift ends, before he has settled that size, he says neither.
- It's a visit like any other. You can stop him, it ends with his stamp, and it counts for the book. It has one shift, so a hard size can use up steps that he needed for a smaller one, and leave him undecided.
- If his shift ends before he has ruled out every size that usually comes before yours, he says just "Five o'clock.", and his report adds "He may finish if you call him without choosing a size." At the end of any other shift, he tells you to bring fewer tiles.
- The choice is for that visit alone. It isn't saved or shared, and is no step for Undo.

The ticket left these open, so they were decided here:

- A block of your size isn't called his smallest, circled or scored until he has ruled out every size that usually comes before it. Until then it's tagged "As you asked" and doesn't spread, and its size has a mark of its own, "has a block". It keeps that mark if he finds a smaller block.
- He rests on that block for two seconds, so that you can see it, unless it's 1 × 1. It stays in the room while he goes on, and if he ends undecided. His smallest block then takes its place.

## What's proved

Each of these holds for every set of tiles, and every plan. On the page, they rely on three things that are only tested:

- What the page draws, and that each button does what it says.
- That a size is written with its width first, so that "3 × 1" never stands for a 1 × 3.
- That the page keeps him at one search. It runs him in short bursts, and no proof says that the next burst comes, or that it goes on from the same place with the same chosen size.

**Blocks**

- A block matches inside and across its opposite sides, and every grid of up to 6 × 6 that does so counts as a block. No two tiles clash on a floor that repeats one (block.stet).
- Tiles that touch in his attempts or in the dry run match each other (search.stet, dry_run.stet). How much the dry run lays is only tested.
- An edge is called unmatched just when no tile of the set fits it, and a tile with such an edge is in no block (hints.stet).

**His search**

- Apart from a size that you choose, he tries the sizes from the smallest area up, and the wider first of two with the same area (shape.stet, inspection.stet).
- When he calls a block his smallest, your tiles make no smaller one within 6 × 6, and no wider one of the same area. That's so whether or not you chose a size (inspection.stet).
- A size is ruled out only if no arrangement of that size repeats, and "no block" is said only if that's so of all 36 (search.stet, inspection.stet).
- His clipboard crosses off a size only if it's ruled out. Every size that he has moved on from is crossed off, except a chosen size that has a block. Just the size of his smallest block is circled, and just those that he hasn't come to are blank (marks.stet).
- Until he has a block with every size before it ruled out, or has ruled out all 36, his verdict is undecided (inspection.stet).
- Unless you stop him or change the tiles, he goes on until he has finished or has taken all 3,000,000 steps, and each step takes him further. He takes no more steps at once than the page asks for (search.stet, inspection.stet, game.stet). Which sets he finishes within a shift is only tested.

**A size that you choose**

- It's the first that he tries, and he never comes back to it. Call the inspector starts him with no such size (shape.stet, inspection.stet, game.stet).
- Choosing starts a fresh shift, and changes neither your design nor Undo's history. While he searches, it changes nothing in the game (game.stet). That it then leaves the room alone too is only tested.
- When he says that your tiles make a block of that size, or make none, it's true of the tiles on the workbench (inspection.stet, game.stet, remarks.stet).
- He gives that answer as soon as he has settled the size, and not before. It stays while he works on, if you stop him, and if you change only the plan (inspection.stet, game.stet).
- If the answer is no, the size is crossed off. It's marked "has a block", or circled, just when the answer is yes (marks.stet).
- He advises a plain call just when his shift ends before he has ruled out every size that usually comes before yours. He tells you to bring fewer tiles just when it ends otherwise (remarks.stet).
- Choosing never changes the size of his smallest block or your score, as long as he finishes both with the choice and without it (inspection.stet). The book finds its floors again without your choice. That this gives the same block, and never takes more steps, is only tested.

**Copies**

- He searches just the first of each tile's copies, in their order, and a set without copies as it stands (copies.stet, inspection.stet).
- With or without a later copy, wherever it stands, he starts the same search, and in a whole shift takes the same steps, rules out the same sizes and gives the same verdict and score, and the same answer about a size that you choose (inspection.stet).
- A size that's ruled out without the copies is ruled out with them. The block on show has the tiles of the one that he found, cell for cell, and names each by the first of its copies on the workbench (block.stet, inspection.stet, game.stet).
- The same tiles in any order get the same size and score, or "no block", if he finishes both searches. He may finish only one, as in the limit above (inspection.stet).

**The verdict**

- The score is the area of his smallest block. "No block" and "undecided" have no score (inspection.stet).
- The search or the verdict on show is about the tiles now on the workbench, whether they came from an edit, undo, redo, a link or the book. The search leaves out just their copies. This is a rule of the one value that holds them both, so it binds any new way to change them too (game.stet).
- Stopping him, or changing the tiles while he works, gives "undecided". Stopping him leaves his clipboard as it was. A change of tiles at any other time takes the verdict away (game.stet).
- He's given only the tiles. A change of the plan alone, even by Undo or Redo, leaves his search or his verdict exactly as it was (game.stet). That switching the room does so too is only tested.

**Your tiles**

- Painting, turning, adding or removing a tile changes no other tile (design.stet).
- Undo takes back the latest change, to the tiles and the plan together, and Redo restores it. What changes nothing is no step (game.stet). Going further back, or back past a reload, is only tested.
- The list of recent designs holds up to 1,000. A new one goes last, and only the first on a full list is ever dropped (recent.stet). That the one dropped is the one that you used longest ago is only tested. So is putting each design on the list, and saving it.

**Your plan**

- A plan is said to repeat just when it's full and is a block by the same rule as his, so that every joint matches, inside and across. He never rules out its size, or calls a larger block his smallest (joints.stet).
- A clash shows from both of its cells, and is counted once (joints.stet). Which joints clash in a plan that doesn't repeat, and the numbers in its words, are only tested, against a model and by hand.
- After a fit, a full plan repeats. A fit changes no cell, and no tile that isn't in the plan (fit.stet, joints.stet, design.stet). Which color each group gets is only tested, against a model.
- Every laid cell names a tile that's on the workbench. Removing a tile empties just its cells, and the others keep their tiles. Painting, turning or adding a tile changes no cell's letter (design.stet).
- Laying or emptying a cell changes no other, and resizing keeps the top left cells and adds empty ones. Neither changes a tile (plan.stet, design.stet).
- Your hand is Empty, or has a tile that's on the workbench. Adding, copying or removing another tile leaves the same one in it. Removing the one that you hold, a link or a floor leaves the same letter, or the last (game.stet).
- An Undo or Redo that adds or removes just one other tile leaves the same tile in your hand, or a copy of it, unless that step was a link or a floor, which keeps the letter (hand.stet, game.stet). Which copy it is, what you get when it takes away the one that you hold, and steps from before a reload, are only tested.
- A design that's made from a floor has its tiles, and its block as the plan (design.stet). That the book's button opens it is only tested.

**The book, and links**

- The book files each floor under its own score. A floor gets in just when its score is new or it needs fewer tiles than the one that's there, and no other floor changes. The best score is the highest in the book (book.stet).
- The book has just the scores that the saved designs earn. For each, it shows a design with the fewest tiles, counting copies (book.stet). That a find is saved in the first place is only tested.
- A design's code reads back as the same tiles and plan. So do the two parts of a link, except that a plan with no tile becomes an empty 3 × 3 (code.stet, plan_code.stet, design.stet). Carrying them through storage or a link, and refusing a bad link, is only tested.

## What's only tested

- That the page draws what those rules work out: the floor, the frame, the clipboard, the score and the book. Tests read back every tile of a finished 3 × 2, 5 × 6 and 6 × 6 floor, and of all 18 pictures in a full book, and check that the drawn edges match inside and across. They check one set's dry run and attempts for clashes too, with and without a copy.
- That the plan is drawn with the right tiles, letters and crosses, that it's never framed or scored, and that it can be laid by mouse, touch and keys, with all 36 cells in sight on a phone.
- That a size can be chosen by mouse, touch and keys, with one stop for Tab, and that the room comes into sight. That his report shows his answer and his advice, that the chosen block is drawn matching and with the right letters, and that the choice isn't saved or shared.
- The words of the tag and of his report at every score, and that the tag's words fit inside it. That the sizes in his report have no space at which a line can break.
- That after a crash, a link is saved, Undo goes back through your designs, and the page promises that only once it's so. test/crash.mjs kills a real browser, and also stalls its disk while it opens links, edits, undoes and calls him. The page knows that the recovery is over because Stet answers about a file only afterward. Stet's guides don't promise that order, so that script is what guards it.
- That in high contrast, light or dark, no two of his five marks look alike, on the clipboard or in its key, and that the `?` marks and his chalk lines show. test/high_contrast.mjs compares their pixels, with Chromium's emulation of forced colors.
- That each way of changing the tiles takes the stamp and the floor off the page, or shows "Undecided".
- That a game with copies keeps in step with one without, size by size, and that the frame shows the right letters. The sets are drawn at random, and two more lie just either side of the end of his shift.
- That every score can be earned at par, and the book's stars and tally. Small sizes are also compared with a brute-force model.
- What an edit does to its own tile, keys, held keys and the focus, links, saving, two tabs at once, and fitting a phone.

## What's checked as it runs

None of the rules above rests on a check at run time, and the inspector's search is proved never to panic. Elsewhere Stet keeps its usual guards, such as that an edit names a tile that's on the workbench. If one fails, that event is dropped and the page goes on.

## The code

It's all in site/src, with tests and styles beside the files that they belong to. The scripts in test/ drive the built site in Chromium, for what a page test can't do.

| Part | Files |
|-|-|
| Rules | tile, copies, shape, block, search, inspection, marks, plan, joints, fit, design, hand, game, recent, code, plan_code, hints, dry_run, book |
| State | bench, recovery, visit, progress, commands, sharing |
| Views | app, workbench, tile_card, room, planner, plan_grid, report, remarks, pattern_book, help |
| Drawings | tile_art, floor_art, portrait, props |

It uses Stet's look, icons, dialog, tabs, toasts, tooltips, shortcuts and undo. These parts might have fitted, and were left:

- extra/data_table and its grid, since neither the clipboard nor the plan has rows of records to sort, filter or type into.
- extra/sortable, since a tile is laid in any number of cells, and isn't moved from one to another.
- widgets/list_keys, since it moves along one list, and the arrows go both across and down in the plan and on the clipboard.
- extra/zoomable, since the largest block or plan always fits in the room.
