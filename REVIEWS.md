# Reviews

## 2027-01-09, at 81ea8cd

One small bug. I found no wrong verdict, no panic, and no work lost in ordinary play.

### What I tried

All of this was on the built page in Chromium, apart from the last line.

- The nib ticket's lines, spots, seals and scales, a change of nib in the page's corner, and Undo, Redo and a reload after it.
- 300 random designs of one to ten strokes, with each nib. Every scale, width and seal agreed with a separate model in exact fractions. Whether there was a fault, and which spots were circled, agreed with the pixels of the SVG paths.
- Dragging out of the window, and Undo, a right click, a second finger or another tab's move during a drag. The keyboard, keys while a dialog is open, and touch on a phone's screen.
- Starting over and getting a signature back, coming Back to a page that another tab had changed, and stored designs that break the rules. With full storage, or in a tab that still runs the page from before the nib, nothing saved is harmed, and the page says that it couldn't save.
- Names of 24 letters, with stacked accents, or such as `constructor`. Damaged addresses, a hand-set puzzle in another browser, and the saved file.
- In tests that I didn't keep: 960 made-up puzzles for eight names, and the tail after a cedilla or a tick, with each nib.

### Bugs

1. **The Copybook puts a name with ’ or ı out of order.**
   - Input: under Your own name, set and sign a puzzle for each of `O'Brien`, `O’Brien` (the curly apostrophe, which phones often type), `Otto`, `Yıldız` and `Yusuf`. Open the Copybook.
   - Right answer: O’Brien beside O'Brien and before Otto, and Yıldız before Yusuf. README.md says that they go "in the alphabet's order whatever the capitals and accents". The form accepts both characters, and the pen writes the two apostrophes alike.
   - What it did: O'Brien, Otto, O’Brien, Yusuf, Yıldız. "Your designs" does the same, and has O’Brien after Oz, and Aydın after Aydos.

### For the owner to decide

- **A damaged hand-set link can open a different puzzle, with no warning.** `?set=Otto&code=407782fcbaaf60a8db146b09` has three strokes and its seal at (278, 695). Without its last three characters, it opens with two strokes and the seal at (415, 417). Five of the 15 other last digits open a puzzle too. Each can be won, but it isn't the one that was sent. README.md allows this, and a test expects it. Should a link be refused if it's been changed?
- **Two tabs that save at the same instant lose a move,** as README.md says, even on different names' pages. When a timer added the Hook on Otto's and Ada's free pages together, one was lost in four tries of four. At 20 ms apart, neither was. One person is unlikely to meet this.
- **One stored design that can't be read hides them all.** With Otto's nib stored as `"huge"`, Ada's sound design opens blank too. I got there only by editing the storage, but it would matter if a later page added a nib or a stroke and was then rolled back.
- **An accent can touch the letter next to its own.** In `Fî`, the circumflex touches the F. The rules keep an accent clear only of its own letter. It was the only such pair among 27 accented letters, with six letters before them and nine after.

## 2027-01-09, a second review, at 695e408

Two small bugs, both in the controls. I found no wrong verdict, no panic and no lost signature. The code hasn't changed since the review above, so its findings stand.

### What I tried

That review looked mostly at the free page and the judge, so I looked at the cards, the buttons and the browser's settings. All of this was on the built page in Chromium, apart from the last line.

- Pressing a card or a button again without moving the pointer, slowly and as a double click, by mouse and by touch.
- Moving cards by drag, long press, handle and keyboard, also where the list has to scroll. Each key in the middle of a drag, and which card R turns as the pointer and the focus come and go.
- 600 random clicks, keys and drags on five puzzles and a free page, with a second tab that sometimes moved during a drag. Whenever no card was held, the drawn line agreed with the cards, and the two tabs with each other.
- The site in a subfolder, with storage blocked, and with the Copybook's worker missing. Back with a dialog open, high contrast, and the window sizes that zooming gives.
- The whole alphabet by eye, names with odd spaces or punctuation, addresses with `+` or bad escapes, and the largest and smallest seeds.
- In a test that I didn't keep: 560 made-up puzzles for 14 names, from one letter to 24. Each was found, lay on the page, and was signed by hints.

### Bugs

1. **Clicking Undo repeatedly on a signed sheet takes back one move, and then puts it back.**
   - Input: at `?sheet=otto` with nothing stored, add the Hook and the Twirl, which signs it. Click the middle of Undo twice, a second apart, without moving the pointer.
   - Right answer: both moves are undone, and Redo can bring them back. Clicking again in the same place is how people undo several moves.
   - What it did: after the first click the buttons jumped up a row, and Show my signature appeared where Undo had been. The second click pressed that, so the line was signed again and Redo was emptied. Further clicks go back and forth between the two. Hugo and Felix do the same, in a window of 1366 by 768 and by touch at 390 by 844.
   - Other buttons jump too. On signed Otto, take back the Twirl and click the middle of Show my signature twice: the second click is on Start over, and clears the line. On Felix, press H and then click the middle of Hint four times: the third signs it, and the fourth is on Mirror the Twirl, which then crosses the name.
   - The signature stays saved, and a quick double click doesn't press the second button.
2. **R can reverse the last stroke while the pointer is on another card.**
   - Input: at `?sheet=felix`, add the Swash, the Hook and the Eight. Click Mirror on the Hook. Without leaving that card, click the word "Hook", and press R.
   - Right answer: the Hook is reversed. How to play says "Reverse the stroke you point at, or else the last", and without the click on the word, that's what happens.
   - What it did: it reversed the Eight, with the pointer still on the Hook.

### For the owner to decide

- **Zooming in makes the paper smaller.** On a screen with 1366 by 680 pixels for the page, Otto's leaf is 756 of them wide at 100%, 597 at 200%, 188 at 300% and 51 at 400%. At 400% the cards' buttons also cover their words. I set the window to the sizes that those zooms give. README.md promises only the windows that it tests, but someone who needs that much zoom can't play.
- **The Latvian ģ has its mark drawn across the g's own loop.** See `?design=Aģis`, where it looks like a blot. It's normally written above the g, as the heading on that page shows. README.md says that a cedilla stays below, so the rules allow it.
