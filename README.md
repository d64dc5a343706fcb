# The Growing Flourish

This is a puzzle of tapering pen strokes, played on a web page. Each stroke is thicker at one end and is resized to match the one before it, so one swelling curve makes everything after it larger. You order, reverse and mirror the strokes until the line circles every ink spot and finishes at the seal. A pen then draws it in one movement.

The **Copybook** has twelve sheets to sign, of two to seven strokes. **Your own name** makes up a puzzle for any name in Latin letters, and **Design my own** opens a free page, where you can draw any flourish and set it as a puzzle for a friend. A signature can be saved as an SVG file. There's no server, so your work is kept in the browser.

## Run it, and sign a first sheet

The page is written in Stet, whose pages are experimental, and it has been tried only in Chromium. You need `stet` and Node 22.15 or later, and Chromium for the tests.

    stet run --watch

1. Open http://127.0.0.1:8080/?sheet=otto. The tray has a Hook and a Twirl.
2. Click the Hook. It joins the end of the name, and its card says "width 3 → 6".
3. Click the Twirl. It's drawn "at scale 2" to match the Hook, circles both spots and reaches the seal. The page says "Signed and sealed."

In the other order the strokes don't fit, and the page says "The Hook leaves the page." A card can also be dragged, its buttons reverse and mirror it, and pointing at it shows where it would go. **How to play** lists the keys.

    stet prove      # proves the claims
    stet test       # runs the tests, which takes several minutes
    stet release    # writes the site to site/dist

## Rules that must always hold

1. Every join matches in position, direction and width. Scales are exact fractions, and strokes meet heading north, south, east or west.
2. A puzzle's strokes are each used exactly once.
3. The line fails if any part of it, edges included, leaves the page or touches the name. The first such place is marked as its *fault*.
4. The line has to circle every spot, and finish at the seal. Any line that keeps these four rules signs the puzzle.
5. A stored line is a signature only if it keeps them too.
6. An address always sets the same puzzle, since shared links and saved lines rely on that. So a change to the composer, the strokes, the alphabet, a hand-set puzzle's code or the five things that it needs takes an address of a new kind.

## The other rules

Lengths are in units of the page, which is 1200 by 800. On the screen, that page is called the *leaf*.

### Playing

- A spot is circled if the line closes a ring round it and doesn't touch it. The line may cross itself, and a ring may be made of several strokes, but a spiral that never meets itself doesn't count.
- The line finishes at the seal if the middle of its last point is inside the seal's ring.
- The short *tail* from the last letter to the first stroke is drawn in the name's ink, but it's part of the line. It can be crossed, and can close a ring.
- Hints lead to one winning line, and take back the strokes that aren't part of it.
- A puzzle's signature is the last line that signed it. While the line isn't signed, **Show my signature** lays it again, as one move.
- R and M turn the first of these that there is:
  1. The card that the keyboard has taken the focus to, until the pointer leaves it or moves on another card. A card that only slides under a resting pointer doesn't take over.
  2. The card under the pointer.
  3. The card that a click has left the focus on, until the pointer leaves it or moves on another.
  4. The last stroke.

### Saving

- Every move is saved, in a puzzle and on a free page. Each puzzle has its own line, tray and signature, and each name its own design.
- Tabs that have the same puzzle or design open share it, and a move in one clears Undo in the others. Undo lasts only while that puzzle or design stays open.
- A stored line, tray, signature or design that can't be read counts as never saved, and the next save drops it. All the others are kept. A design is one thing, with its nib, spots, line and tray. Storage that can't be read at all starts afresh.
- A stored design that breaks a rule is put right as it's read, and one that has no nib opens on Medium.

### The Copybook

- Below its sheets, it lists each puzzle that's been signed for your own name. An entry opens its puzzle with the line as it was left. The tally counts the sheets alone.
- The entries go by name, in the alphabet's order whatever the capitals and accents. ’ sorts as ', and ı as i, and where names then tie, the one with ' or i comes first. A name's made-up puzzles go by strokes and seed, and its hand-set ones follow, by strokes and address.
- Its last part, "Your designs", pictures and opens each free page that has a stroke laid, in the same order of names. It's left out when there are none.

### Addresses

| Address | What it opens |
|-|-|
| `?name=Jo&strokes=3&seed=1` | a made-up puzzle |
| `?sheet=otto` | a sheet |
| `?set=Otto&code=407782fcbaaf60a8db146` | a hand-set puzzle |
| `?design=Otto` | a free page |

- If an address has the words of several kinds, the first in the table wins.
- A new address is given out only if its spots are *clear*: at least 6 units from the name and its tail, and 12 from the seal and each other. An old one, such as `?name=Ada&strokes=4&seed=405885`, may have a spot on a letter.
- Names are written in two *hands*. The second keeps the rules for accents below, and the first, which old addresses are in, may draw accents badly. A new made-up puzzle's address ends in `&hand=2` only if the two hands write its name differently, as they may for any accent in a very long name. That address has its own line and signature. Designs are always in the second hand.

### Accents

- An accent above a letter touches neither that letter nor its other accent. A second goes above the first.
- ť, ď, ľ and Ľ have a small tick at the upper right, which touches no letter. Any other accent on a tall letter goes above it, but a cedilla stays below. An i or a j loses its dot to any accent.
- A letter in a new puzzle or a design can have at most two accents, counting a cedilla or a tick. At an old address that has more, **Another flourish** opens the form, which says that the pen can't write that letter.

### The free page

- It takes the same names as a new puzzle. The tray has all ten strokes, and any of them may be used, once at most. Cards, keys, joins and faults are as in a puzzle, but there's no Hint.
- The middle of the name's baseline starts at the middle of the page. Dragging the name moves it by whole units, with the line and the spots. It stops before the name, its tail or a spot would leave the page, and slides along that edge. The line doesn't stop it.
- A drag can start anywhere in the box round the name and its tail, or near it for a finger.
- A click places a spot at the nearest whole unit, if all of it fits on the page and it touches no letter, up to twelve. A click within 14 units of a spot's middle removes it, as does a finger's tap within 28. Spots show whether they're circled or smudged.
- By keyboard, Tab reaches the name and then a crosshair. The arrows move either by 10 units, or by 1 with Shift, and Enter or Space clicks at the crosshair.
- The seal is at the line's end, rounded down to whole units. An empty line has none.
- The nibs **Fine**, **Medium** and **Broad** start the line at a width of 2, 3 and 5, also for Draw it, the saved file and the Copybook's picture. A new design is on Medium. Only the free page has these buttons, and the sheets and the made-up puzzles start at 3.
- A change of nib scales the strokes, and the tail swells evenly to it along the same path. The letters, the spots and the strokes' order and turning stay as they were, even if the line then has a fault. If a wider tail would leave the page, the name steps back just far enough, which is one or two units. Pressing the nib that's in use does nothing.
- Each drag, spot or change of nib is one move for Undo, and so is a run of arrow keys on the name. **Start over** clears the line and the spots, centers the name, and goes back to Medium.
- With a stroke laid and no fault, **Draw it** has the pen draw the line, and the signature can be saved, whatever the spots.

### Setting a puzzle

**Set as a puzzle** needs five things, and otherwise says the first that's missing.

1. The line has two strokes or more.
2. It has no fault.
3. There's at least one spot, and every spot is circled.
4. The seal is wholly on the page, and touches neither the name nor its tail.
5. The spots are clear.

- It opens the puzzle at an address that works in any browser. The tray has just the line's strokes, unturned and in the usual order, and hints lead to the designer's line. The puzzle starts at the design's nib, which the player can't change.
- The same design always gives the same address, in whatever order its spots were placed. The code is scrambled so that it doesn't show the answer at a glance, but it's no secret from someone who reads the program.
- Setting a puzzle neither signs it nor changes the design, and later changes to the design don't reach it. Once it's signed, **Design my own** takes the place of Another flourish, and opens the form.
- An address that can't be read, or whose design lacks one of the five things, shows "This link has no puzzle". It's never put right, as a stored design is.

### The window

- In any window from 320 by 170 up, the leaf is at least 180 pixels wide, and nothing scrolls sideways.
- Undo, Redo, Start over, Hint and Show my signature keep their places whatever they change, so each can be pressed again without aiming. Where Show my signature has gone, its place stays empty.
- Those buttons are at the foot of the window, below a hint's words and any notice that a move wasn't saved. In a very small window, as at a zoom of 250% or more on a laptop, the whole page scrolls as one column, and they come above the paper.

## Limits

These four are known, and stay as they are.

- A damaged hand-set link may open another puzzle.
- Two tabs that save at the same instant may lose a move, since the browser's storage has no lock.
- An accent may touch a neighbor, as in Fî.
- The mark of ģ is drawn below, across its loop.

## What's proved

The *judge* is the code that decides whether a line keeps the rules. It sees ink as a row of overlapping round *dabs*, measured in hundredths of a unit.

The proofs are about the judge and the moves. They all rely on three things that are only tested: that the dabs follow each curve between its ends, that the screen shows what's judged and makes the move that you asked for, and that the browser gets back what you saved. A number that overflowed would stop the call, and a test tries the largest and smallest lines that a tray can make.

- **Joins** (chain.stet, puzzle.stet). The line has just your strokes, in your order. Each starts at exactly the position, heading and width at which the one before it, or the tail, ends. Its ends are those in the table of strokes, scaled, turned and mirrored. It changes the width by exactly its own ratio, and narrows it only if it's reversed. Putting a fraction in lowest terms doesn't change its value.
- **Ink** (shape.stet, puzzle.stet, lettering.stet). The judge is given every dab of the strokes and of the letters. Each stroke begins with the very dab that ends the one before it, or the tail, whatever the nib.
- **Each stroke once** (arrangement.stet). Whatever you do, each stroke that was dealt is in exactly one place, the tray or the line, and there are no others. Moving or turning a stroke leaves the others as they were.
- **Faults** (fault.stet, ink.stet, dab.stet, puzzle.stet). A fault is reported exactly when a dab of a stroke is partly off the page, or has a point in common with a letter. It's the first such dab, with the right reason and the right stroke. The tail isn't searched for faults, since it starts on the name.
- **Spots** (spot.stet). A spot, of radius 8, is circled exactly when the line and its tail don't touch it, and close a ring that winds round it. That winding round a spot means enclosing it is proved only for a ring of three dabs.
- **Winning** (puzzle.stet). A line is signed exactly when the tray is empty, there's no fault, every spot is circled, and the line's end is within 28 units of the seal's middle.
- **Saved lines** (puzzle.stet, own_names.stet, source.stet). A puzzle's stored line is laid again just as it was, if it has only that puzzle's strokes and none twice. It counts as a signature, and gets an own name's picture in the Copybook, exactly when the judge finds it signed. That the Copybook finds every signature, and leads to the right puzzle, is only tested.
- **Hints** (hint.stet). A hint keeps the start of your line as far as it agrees with the answer, and adds the answer's next stroke. The proof assumes that the answer has only dealt strokes, and none twice.
- **Accents** (accents.stet). In the second hand, an accent above a letter doesn't touch that letter. One that has to be moved is clear of the rest of the name too. Which ink is the letter's, which accents have to move, and that a moved one is whole and above its letter, are only tested. So are ticks.
- **The free page** (design.stet). Whatever is done or stored, the name, its tail and the spots are wholly on the page, and there are at most twelve spots. A drag moves the spots just as far as the name, and never past where it was taken. The seal is at the line's end, rounded down. That a drag goes as far as it can, and what a click does to the spots, are only tested.
- **The nib** (design.stet, lettering.stet). A design's line starts at its nib's width. A change of nib keeps the letters' shapes, the tail's path, the spots' places, and the strokes' order and turning. Dragging the name, clicking the page and moving a card never change the nib. That the tail swells evenly, and that the name steps back no further than it has to, are only tested.
- **The five things** (fitness.stet). A design is refused as a puzzle exactly when it lacks one of them, and the reason is for the first that it lacks. Where that thing has several reasons, the choice among them is only tested, and so is what counts as a clear spot.
- **Hand-set puzzles** (setting.stet, fitness.stet). Whatever the address, a puzzle that opens has the five things, and hints win it. The order in which the spots were placed makes no difference to the address. That a design's address opens, and sets that very design with its nib, is only tested.

Three things are checked on every call: that a made-up puzzle has an answer, that a new address has clear spots, and that a design's name fits the page.

## What's only tested

- **What's drawn is what's judged.** No claim covers a view. Tests read the SVG paths back and lay them over the dabs: letters are within half a unit, strokes within a fifteenth of their radius, and a spot's blot within 1.2 units.
- **The ink is sound.** Curves become dabs with no gap, and no corner at a join, and the tail doesn't touch the name again once it has left it. Circled spots are compared with a flood fill. The rules for accents are tried with each accent on each letter, in three sizes of writing.
- **An address keeps its puzzle.** Seventeen made-up addresses and five hand-set ones are held to known puzzles, and checksums hold the sheets, the strokes, the letters and both hands' accents. Generated designs are read back from their codes.
- **The puzzles can be played.** Every sheet can be signed, also by hints alone, and the first five have one answer each. A puzzle is found for generated names, and it lies on the page.
- **Work isn't lost.** Shuffled games are read back after each move, from a reload and from a second tab, and a signature is laid again and undone at each step. Stored things are damaged at random, and the page is compared with one where they were never saved.
- **The controls work.** Tests cover the cards, the keys and which card they turn, Undo, Redo, Start over, the pen and the Copybook's order. They use the free page and its nibs by mouse, touch and keyboard.
- **The page fits the window.** In twenty windows from 320 by 170 up, the whole leaf can be seen and nothing is cut off or covered. Some of those also try that Tab reaches every control, and that a button stays under the pointer.

Speed was measured by hand. The name is dragged at about 55 frames a second with two strokes and twelve spots, and at about 16 with ten strokes. With 30 signatures of seven strokes, the Copybook shows its sheets in 0.1 s, and an entry about every half second.

## The code

The program is in site/src, and starts at app.stet. The first five rows are plain rules, with no state and no views.

| Part | Files |
|-|-|
| Exact geometry | fraction, plane, stroke, chain |
| Ink | curve, dab, ink, shape, alphabet, accents, lettering |
| Judging | page_size, arrangement, fault, spot, puzzle |
| Puzzles | source, sheets, composer, commission, setting, hint |
| Designs | nib_size, design, fitness |
| Moves | editing, handling, pointing, attempt, designing |
| What's stored | progress, salvage, own_names |
| Drawing | outline, paper, marks, draft, signing, keepsake |
| Screens | app, desk, stage, free_page, pad, report, bench, card, tools, masthead, copybook, name_form, help |

- source.stet has the three kinds of puzzle, and the keys that their lines are saved under. attempt.stet is the state of a puzzle that's being played, and designing.stet that of a free page. Both save and undo through editing.stet, and move their cards through handling.stet.
- Names are written in an alphabet of the page's own and not in a font, so the letters that you see are the ones that the line mustn't touch.
- A view's styles are in the .css file beside it. site/style.css has the colors, and site/layouts.css has all that depends on the window's size.
- A file's tests are in the .tests file beside it, and addresses.tests pins the addresses. The tests share helpers.tests, samples.tests, playing.tests and tracing.tests.
- Spec functions, tracing.tests, the flood fill in spot.tests and `is_on_page` in samples.tests may look like copies of the code that they check. Keep them apart from it, or one slip would change both.

From Stet the page uses the look, extra/sortable, extra/gestures, extra/undo, icons, dialog, tooltips and shortcuts. It doesn't use toasts, which would cover the page with hints, or extra/zoomable, whose drag and arrows pan a picture where these have to move the name.
