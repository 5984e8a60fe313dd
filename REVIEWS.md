# Reviews

## 2027-01-08, at 9640b42

One bug was found, in saving. None was found in his search, his scores or choosing a size.

### What was tried

All of it was on the built page, in Chromium.

- 118 visits with a chosen size, on sets near par with tiles added, copied or removed, some of them stopped part way. His answer, the crossed and circled sizes, his count, the score and the block's letters all agreed with a solver written for this review. The book filled to 18 floors, and was the same after a reload.
- Sets at the end of his shift, and 1,000 saved designs with full plans. The page loaded in under a second.
- Odd links, shortcuts with the rules open, double clicks and taps, Undo across a reload, and a 6 × 6 in 68 windows from 320 to 2,560 px wide.
- Two tabs timed to finish together, eight times. No floor was lost.
- Killing the browser, and then opening the page with and without a link.

### Bugs

**1. If a link is the first thing opened after a crash, Undo doesn't bring back your tiles, and the link's tiles aren't saved.**

Input:

1. In a new browser profile, open the page, and press Copy A, Turn D and Copy B. The tiles are now `BRbg-GBgr-RGrb-gBRb-GBgr`. Call the inspector, and let him finish.
2. A second or two later, kill all of the browser's processes with SIGKILL.
3. Start it on the same profile, and open `?tiles=GGgg-RRrr`. The page says "These tiles came with your link. Undo brings back your own."
4. Either press Undo, or reload.

The right answer: Undo gives `BRbg-GBgr-RGrb-gBRb-GBgr`, and a reload gives `GGgg-RRrr`. The page has just promised the first. README.md says that the designs outlast a crash, that the page opens with the latest, and that "One Undo brings back your tiles and plan as they were."

What it did:

- Undo gave the first tiles, `BRbg-GBgr-RGrb`, and was then disabled. None of the three edits could be reached, so the work looks lost. It's still saved, and can be reached after a reload, but nothing says so.
- A reload, in place of Undo, gave `BRbg-GBgr-RGrb-gBRb-GBgr`. The link's tiles were nowhere in Undo's history, and the link had gone from the address bar.

It also happens in a profile that has been used before, with the kill 15 seconds after the last edit. Undo then gives a design that's three edits old. It happened in all six runs in which the crash took recent saves from local storage. Without a link, the latest design came back every time. The book came back either way.

### For the owner to decide

README.md gives the rule behind each of these, so none is counted as a bug.

- **Choosing a size can cost the score, and give no answer.** `BBrb-BBrr-BRrb-BRrr-RBbb-RBbr-RRbb-RRbr` scores 2 on a call. Choose 5 × 5, and he ends undecided with no size ruled out. He says "Next time, bring fewer tiles", though a plain call would do. Should his report say so?
- **The block that you asked for can be gone in under three seconds.** With `RbrB`, choose 6 × 6. His 1 × 1 replaces it, and the only way to keep it in the room is to stop him, which earns no score. Should it stay within reach?
- **The order of the tiles can decide whether there's a score.** `RbGB-GbGB-GbrB-RbBg-bbRB-bbrB-gGBB` scores 25. With A moved to the end, he's undecided. Removing the first of two copies can make that move.
- **After a reload, Undo can go forward.** Add two tiles, press Undo, reload, and press Undo. The tile that you took back returns, since Undo then goes through the designs by when each was last on the workbench.
