# Reviews

## 2027-01-09, at 81ea8cd

One small bug. I found no wrong verdict, no panic, and no work lost in ordinary play.

### What I tried

All of this was on the built page in Chromium, apart from the last line.

- The nib ticket's lines, spots, seals and scales, a change of nib in the page's corner, and Undo, Redo and a reload after it.
- 300 random designs of one to ten strokes, with each nib. Every scale, width and seal agreed with a separate model in exact fractions. Whether there was a fault, and which spots were circled, agreed with the pixels of the SVG paths.
- Dragging out of the window, and Undo, a right click, a second finger or another tab's move during a drag. The keyboard, keys while a dialog is open, and touch on a phone's screen.
- Starting over and getting a signature back, coming Back to a page that another tab had changed, and stored designs that break the rules. With full storage, or in a tab that still runs the page from before the nib, nothing saved is harmed, and the page says that it couldn't save.
- Names of 24 letters, with stacked accents, or such as `constructor`. Damaged addresses, a hand-set puzzle in another browser, and the saved file.
- In tests that I didn't keep: 960 made-up puzzles for eight names, and the tail after a cedilla or a tick, with each nib.

### Bugs

1. **The Copybook puts a name with ’ or ı out of order.**
   - Input: under Your own name, set and sign a puzzle for each of `O'Brien`, `O’Brien` (the curly apostrophe, which phones often type), `Otto`, `Yıldız` and `Yusuf`. Open the Copybook.
   - Right answer: O’Brien beside O'Brien and before Otto, and Yıldız before Yusuf. README.md says that they go "in the alphabet's order whatever the capitals and accents". The form accepts both characters, and the pen writes the two apostrophes alike.
   - What it did: O'Brien, Otto, O’Brien, Yusuf, Yıldız. "Your designs" does the same, and has O’Brien after Oz, and Aydın after Aydos.

### For the owner to decide

- **A damaged hand-set link can open a different puzzle, with no warning.** `?set=Otto&code=407782fcbaaf60a8db146b09` has three strokes and its seal at (278, 695). Without its last three characters, it opens with two strokes and the seal at (415, 417). Five of the 15 other last digits open a puzzle too. Each can be won, but it isn't the one that was sent. README.md allows this, and a test expects it. Should a link be refused if it's been changed?
- **Two tabs that save at the same instant lose a move,** as README.md says, even on different names' pages. When a timer added the Hook on Otto's and Ada's free pages together, one was lost in four tries of four. At 20 ms apart, neither was. One person is unlikely to meet this.
- **One stored design that can't be read hides them all.** With Otto's nib stored as `"huge"`, Ada's sound design opens blank too. I got there only by editing the storage, but it would matter if a later page added a nib or a stroke and was then rolled back.
- **An accent can touch the letter next to its own.** In `Fî`, the circumflex touches the F. The rules keep an accent clear only of its own letter. It was the only such pair among 27 accented letters, with six letters before them and nine after.
