# Reviews

## 2027-01-08, at 9640b42

One bug was found, in saving. None was found in his search, his scores or choosing a size.

### What was tried

All of it was on the built page, in Chromium.

- 118 visits with a chosen size, on sets near par with tiles added, copied or removed, some of them stopped part way. His answer, the crossed and circled sizes, his count, the score and the block's letters all agreed with a solver written for this review. The book filled to 18 floors, and was the same after a reload.
- Sets at the end of his shift, and 1,000 saved designs with full plans. The page loaded in under a second.
- Odd links, shortcuts with the rules open, double clicks and taps, Undo across a reload, and a 6 × 6 in 68 windows from 320 to 2,560 px wide.
- Two tabs timed to finish together, eight times. No floor was lost.
- Killing the browser, and then opening the page with and without a link.

### Bugs

**1. If a link is the first thing opened after a crash, Undo doesn't bring back your tiles, and the link's tiles aren't saved.**

Input:

1. In a new browser profile, open the page, and press Copy A, Turn D and Copy B. The tiles are now `BRbg-GBgr-RGrb-gBRb-GBgr`. Call the inspector, and let him finish.
2. A second or two later, kill all of the browser's processes with SIGKILL.
3. Start it on the same profile, and open `?tiles=GGgg-RRrr`. The page says "These tiles came with your link. Undo brings back your own."
4. Either press Undo, or reload.

The right answer: Undo gives `BRbg-GBgr-RGrb-gBRb-GBgr`, and a reload gives `GGgg-RRrr`. The page has just promised the first. README.md says that the designs outlast a crash, that the page opens with the latest, and that "One Undo brings back your tiles and plan as they were."

What it did:

- Undo gave the first tiles, `BRbg-GBgr-RGrb`, and was then disabled. None of the three edits could be reached, so the work looks lost. It's still saved, and can be reached after a reload, but nothing says so.
- A reload, in place of Undo, gave `BRbg-GBgr-RGrb-gBRb-GBgr`. The link's tiles were nowhere in Undo's history, and the link had gone from the address bar.

It also happens in a profile that has been used before, with the kill 15 seconds after the last edit. Undo then gives a design that's three edits old. It happened in all six runs in which the crash took recent saves from local storage. Without a link, the latest design came back every time. The book came back either way.

### For the owner to decide

README.md gives the rule behind each of these, so none is counted as a bug.

- **Choosing a size can cost the score, and give no answer.** `BBrb-BBrr-BRrb-BRrr-RBbb-RBbr-RRbb-RRbr` scores 2 on a call. Choose 5 × 5, and he ends undecided with no size ruled out. He says "Next time, bring fewer tiles", though a plain call would do. Should his report say so?
- **The block that you asked for can be gone in under three seconds.** With `RbrB`, choose 6 × 6. His 1 × 1 replaces it, and the only way to keep it in the room is to stop him, which earns no score. Should it stay within reach?
- **The order of the tiles can decide whether there's a score.** `RbGB-GbGB-GbrB-RbBg-bbRB-bbrB-gGBB` scores 25. With A moved to the end, he's undecided. Removing the first of two copies can make that move.
- **After a reload, Undo can go forward.** Add two tiles, press Undo, reload, and press Undo. The tile that you took back returns, since Undo then goes through the designs by when each was last on the workbench.

## 2027-01-08, again, at 5077851

This looked where the review above didn't. One small bug was found, in how the clipboard is drawn. The bug above is still open: a link that's opened first after a crash still isn't saved.

### What was tried

All but par was tried on the built page, in Chromium.

- About 3,000 random actions on tiles and plans by mouse, touch and keys, with Undo and Redo, against a model written from README.md. They included 170 fits and 93 shared links. The tiles, cells, crosses, counts, fitted colors and links all agreed, and no dry run had a clash.
- Par, by a new search of every set of up to five tiles. None beats par, and none scores 15, 20, 24, 30 or 36, so no par can be lowered. The hint about stripes works, and scores 9.
- Back and Forward round a link, and in the middle of a search. A frozen tab, while another finds a floor. Two crashes in a row, three tabs opened at once after a crash, and saves in the older format. No floor was lost.
- Storage that's full or blocked. The game goes on, and the page says that it couldn't save. If a save is cut short by hand, the page opens without it, and says nothing.
- A book with two floors from the very end of his shift. It loaded in 0.6 seconds, or 2.4 on a processor slowed four times.
- The site in a subfolder, Share with the clipboard refused, held keys, Caps Lock, a Russian keyboard, quick taps on neighboring cells, dark mode and high contrast.

### Bugs

**1. In high contrast, no size is ever seen to be crossed off.**

Input: turn on forced colors, as a Windows contrast theme does. Here that was Chromium's emulation of `forced-colors: active`, both light and dark. Open `?tiles=bbbb`, and call the inspector.

The right answer: all 36 sizes are crossed off. README.md says "Every size that he has moved on from is crossed off", and that "just those that he hasn't come to are blank".

What it did: the stamp said "No block", and all 36 sizes looked untried. With the first tiles, 1 × 1, 2 × 1 and 1 × 2 looked untried too. In the key in Rules and hints, "not tried", "not settled" and "ruled out" look the same, as do "has a block" and "the smallest block". In the light theme the dry run's `?` marks can't be seen either. His verdict, and each size's label for a screen reader, are right.

### For the owner to decide

- **He all but stops in a hidden tab.** `GBBG-bRRb-rGGr-gbbg-BrrB-RggR` takes five seconds while you watch. Call him and switch tabs, and he hasn't finished after four minutes. He goes on when you come back, and the score is right. Should he hurry when nobody's watching?
- **Removing a tile can change the one in your hand.** With those tiles, pick C in My plan, and remove A. The plan's cells follow their tiles, but your hand keeps the letter, so the next click lays what was D. Should it follow its tile too?
- **Holding I a little too long stops him.** The key's first repeat counts as a second press, and gives "You stopped him". A double click on the button is already guarded against. Should the key be too?
