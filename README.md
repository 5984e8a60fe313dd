# Outwit the Floor Inspector

A puzzle about Wang tiles, in HTML and SVG. You design up to eight square tiles. The inspector hunts for the smallest block of them that can repeat in every direction, and his find spreads across the room. You score its area, from 1 to 36.

It's written in Stet, whose pages are experimental, and has been tried only in Chromium.

    stet run --watch    # serves the page, and needs Node 22.15 or later
    stet test           # some tests need Chromium
    stet prove
    stet release        # writes the site to site/dist

## How to play

1. Pick a color and click an edge to paint it. Click again to flip it between a tab and a notch. The buttons under a tile turn, copy or remove it.
2. Watch the dry run in the room, which lays your tiles loosely as you work. A `!` marks an edge that nothing fits.
3. Call the inspector, who crosses off sizes on his clipboard until one repeats.

The pattern book has a place for each of the 18 possible scores, and a star for using no more tiles than par. The book and your design are kept in the browser. Share copies a link to your tiles, and Rules and hints has tricks and keys.

## The rules that it keeps

- Every block shown matches along all its inner edges and across its opposite sides.
- A block is called smallest only after all smaller ones have been ruled out.
- An unfinished search is undecided, and earns no score. That happens if you stop him, if you change a tile while he works, or if his shift of 3,000,000 steps runs out.

The brief left these open, so they were decided here:

- "Which way each faces" could mean an edge or a tile, and the player fixes both. Two edges match when a tab meets a notch of its color. The inspector never turns a tile, but may repeat it or leave it out.
- A block is a rectangle of up to 6 × 6, repeated in straight rows and columns. Smaller means fewer tiles, among those rectangles, so a 7 × 2 isn't considered. Of two sizes with the same area, he tries the wider first.
- If all 36 sizes are ruled out, there's no block and so no score. He doesn't say whether those tiles could cover a floor in some other way.
- The dry run and his half-laid attempts aren't blocks, and are never framed or scored as one.
- Par is the fewest tiles that a random search found for each score. It may be possible to beat it.

## What's proved

For every set of tiles:

- A block matches inside and across its opposite sides, and no two tiles clash on a floor that repeats it (block.stet).
- No smaller block can be made from the same tiles than the one that he calls smallest, and its score is its number of tiles (inspection.stet).
- A size is ruled out only if no arrangement of that size repeats, and "no block" is said only if that's so of all 36 (search.stet, inspection.stet).
- Until he has a block or has exhausted the last size, his verdict is undecided and has no score (inspection.stet).
- Tiles that touch in his attempts or in the dry run match each other (search.stet, dry_run.stet).
- A tile with an edge that nothing fits is in no block (hints.stet).
- The book files each floor under its own score, and adding one never displaces another unless it needs fewer tiles (book.stet).

## What's only tested

- That the page draws what those rules work out: the floor, the frame, the clipboard, the score and the book.
- That stopping him or changing a tile shows "Undecided", and that a verdict goes away when the tiles change.
- That searches do finish, and that every score can be earned at par. Small sizes are also compared with a brute-force model.
- Editing, undo, keys, links, saving, two tabs at once, and fitting a phone.

## The code

It's all in site/src, with tests and styles beside the files that they belong to.

| Part | Files |
|-|-|
| Rules | tile, shape, block, search, inspection, design, code, hints, dry_run, book |
| State | bench, visit, progress, commands, sharing |
| Views | app, workbench, tile_card, room, report, remarks, pattern_book, help |
| Drawings | tile_art, floor_art, portrait, props |

It uses Stet's look, icons, dialog, toasts, tooltips, shortcuts and undo. Two parts that might have fitted were left: extra/data_table, since the clipboard is a map of sizes with no rows to sort or filter, and extra/zoomable, since the largest block always fits in the room.
