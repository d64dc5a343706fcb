# The Growing Flourish

A puzzle of tapering pen strokes. Each stroke is thicker at one end and is resized to match the one before it, so one swelling curve makes everything after it larger. Order, reverse and mirror the strokes until the line circles every ink spot and finishes at the seal. A pen then draws it in one movement.

- Click a card in the tray to add it to the line, or drag it. Its buttons reverse and mirror it, and pointing at it shows where it would go. **How to play** lists the keys.
- The **Copybook** has twelve sheets, of two to seven strokes, and keeps your signatures in the browser.
- **Your own name** makes up a puzzle for a name in Latin letters. Its address sets the same puzzle for a friend.
- A finished signature can be saved as an SVG file.

It's written in Stet, whose pages are experimental. It has been tried only in Chromium, and its tests need that and Node 22.15 or later.

    stet run --watch    # serves it at http://127.0.0.1:8080
    stet prove          # proves the claims
    stet test           # runs the tests
    stet release        # writes the site to site/dist

## The rules

1. Every join matches in position, direction and width. Scales are exact fractions.
2. Each stroke is used once.
3. The line fails if any part of it, edges included, leaves the page or touches the name. The first such place is marked.
4. The line has to circle every spot, and finish at the seal.

The brief left these open, so I decided them.

- "Used once" means exactly once, so the tray has to be empty.
- A spot is circled if the line closes a ring round it and doesn't touch it. A ring may be made of several strokes, but a spiral that never meets itself doesn't count. The line may cross itself freely.
- The line finishes at the seal if the middle of its last point is inside the seal's ring.
- The short tail from the last letter to the first stroke is part of the line, and not of the name. It can be crossed, and can close a ring.
- Strokes meet heading north, south, east or west, which is what lets a join be exact.
- Any line that keeps the rules wins. Hints lead to one such line, and take back strokes that aren't part of it.

## What's proved

The judge sees ink as a row of overlapping round dabs, measured in hundredths of a page unit. These hold for every call that returns. A number that overflowed would stop the call, and a test tries the largest and smallest lines that a tray can make.

- **Joins** (chain.stet). Each stroke starts at exactly the position, heading and width at which the one before it ends, or at which the name's tail does. It changes the width by exactly its own ratio, and narrows it only if it's reversed. Putting a fraction in lowest terms doesn't change its value.
- **Each stroke once** (arrangement.stet). Whatever the player does, each stroke that was dealt is in exactly one place, the tray or the line, and there are no others.
- **Faults** (fault.stet, ink.stet). A fault is reported exactly when some dab is partly off the page or touches a dab of the name. It's the first such dab, and the reason that's given is true.
- **Spots** (spot.stet). A spot counts as circled exactly when no dab touches it, and some stretch of the line whose ends touch has a winding count round it that isn't zero.
- **Winning** (puzzle.stet). A line is signed exactly when the tray is empty, there's no fault, every spot is circled and the last dab is on the seal.

A puzzle that's made for your name is checked by the judge on every call, before it's set, so it always has an answer.

## What's only tested

- That the curves are turned into the right dabs, with no gap or corner at a join, and that the outlines on the screen follow those dabs.
- Two small formulas that the claims share with the code: whether two dabs touch, and how a step adds to the winding count. Circling is compared with a flood fill.
- That every sheet can be signed, that the first five have one answer each, that a puzzle is found for a name, and that hints reach the answer.
- Everything on the page: the cards and their figures, the marks, the pen, undo, saving, links, the keys and the phone's layout. Page tests read these back.

## The code

It's all in site/src.

| Part | Files |
|-|-|
| Exact geometry | fraction, plane, stroke, chain |
| Ink | curve, dab, ink, shape, alphabet, lettering |
| Judging | arrangement, fault, spot, puzzle |
| Puzzles | sheets, composer, commission, hint |
| State | attempt, progress |
| Drawing | outline, paper, marks, draft, signing, keepsake |
| Screens | app, desk, stage, report, bench, card, tools, masthead, copybook, name_form, help |

Names are written in an alphabet of the page's own and not in a font, so the letters that you see are the ones that the line mustn't touch.

From Stet it uses the look, extra/sortable, extra/undo, icons, dialog, tooltips and shortcuts. It leaves out toasts, which I tried for hints: they piled up over the page, so a hint is now a line below the buttons.
