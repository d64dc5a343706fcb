# The Growing Flourish

A puzzle of tapering pen strokes. Each stroke is thicker at one end and is resized to match the one before it, so one swelling curve makes everything after it larger. Order, reverse and mirror the strokes until the line circles every ink spot and finishes at the seal. A pen then draws it in one movement.

- Click a card in the tray to add it to the line, or drag it. Its buttons reverse and mirror it, and pointing at it shows where it would go. **How to play** lists the keys.
- The **Copybook** has twelve sheets, of two to seven strokes, and keeps your signatures in the browser, with those of your own names.
- **Your own name** makes up a puzzle for a name in Latin letters. Its address sets the same puzzle for a friend.
- **Design my own**, on the same form, opens that name's free page. Draw any flourish there with a fine, medium or broad nib. Save it, or set it as a puzzle for a friend.
- A finished signature can be saved as an SVG file, and **Show my signature** brings it back after the line is changed.

It's written in Stet, whose pages are experimental. It has been tried only in Chromium, and its tests need that and Node 22.15 or later.

    stet run --watch    # serves it at http://127.0.0.1:8080
    stet prove          # proves the claims
    stet test           # runs the tests
    stet release        # writes the site to site/dist

## The rules

1. Every join matches in position, direction and width. Scales are exact fractions.
2. Each stroke is used once.
3. The line fails if any part of it, edges included, leaves the page or touches the name. The first such place is marked.
4. The line has to circle every spot, and finish at the seal.

The brief left these open. The owner settled some of them, and I decided the rest.

- "Used once" means exactly once, so the tray has to be empty.
- A spot is circled if the line closes a ring round it and doesn't touch it. A ring may be made of several strokes, but a spiral that never meets itself doesn't count. The line may cross itself freely.
- The line finishes at the seal if the middle of its last point is inside the seal's ring.
- The short tail from the last letter to the first stroke is part of the line, and not of the name. It can be crossed, and can close a ring. It's drawn in the name's ink, so **How to play** says that.
- Strokes meet heading north, south, east or west, which is what lets a join be exact.
- Any line that keeps the rules wins. Hints lead to one such line, and take back strokes that aren't part of it.
- A puzzle's signature is the last line that signed it. While the line isn't signed, **Show my signature** lays it again, as one move that Undo takes back. Like any move, that's saved, and Undo lasts only while the puzzle stays open.
- Below its sheets, the Copybook lists each puzzle that's been signed for your own name. They go by name, in the alphabet's order whatever the capitals and accents, and then by strokes and seed. ’ sorts as ', and ı as i, and where names then tie, the one with ' or i comes first. Those that were "set by hand" follow that name's made-up ones, by strokes and then address. An entry opens its puzzle with the line as it was left. The tally counts the sheets alone.
- Its last part, "Your designs", pictures and opens each free page that has a stroke laid, in the same order of names. It's left out when there are none.
- A stored line is a signature only if the judge finds that it signs its puzzle.
- An address always sets the same puzzle, since shared links and saved lines rely on that. So a change to the composer, the strokes, the alphabet, a hand-set puzzle's code or the five things that it needs takes an address of a new kind.
- A new address is given out only if each of its spots is at least 6 units clear of the name and its tail, and 12 clear of the seal and the other spots. An old address with a spot on a letter, such as `?name=Ada&strokes=4&seed=405885`, stays as it is.
- Undo, Redo, Start over, Hint and Show my signature keep their places whatever they change, so each can be pressed again without aiming. They're at the foot of the window, below a hint's words and any notice that a move wasn't saved. Where Show my signature has gone, its place stays empty.
- R and M turn the card under the pointer, unless the keyboard has since taken the focus to another card and it's still there. A card that slides under a resting pointer doesn't take over from the keyboard until the pointer moves. With the pointer on no card, they turn the card that has the focus, unless the pointer has since left it or come to another, and otherwise the last stroke.
- In any window from 320 by 170 up, the leaf is at least 180 pixels wide, and nothing scrolls sideways. In a very small one, as at a zoom of 250% or more on a laptop, the whole page scrolls as one column, and those five buttons come above the paper.
- The line and the tray are saved after every move. Tabs that have the same puzzle open share them, and a move in one clears Undo in the others.
- A stored line, tray, signature or design that can't be read counts as never saved, and the next save drops it. All the others are kept. A design is one thing, with its nib, spots, line and tray. Storage that can't be read at all starts afresh.

### Accents

- An accent above a letter touches neither that letter nor its other accent. A second goes above the first.
- ť, ď, ľ and Ľ have a small tick at the upper right, which touches no letter. Any other accent on a tall letter goes above it, but a cedilla stays below. An i or a j loses its dot to any accent.
- A letter in a new puzzle can have at most two accents, counting a cedilla or a tick. At an old address that has more, **Another flourish** opens the form, which says that the pen can't write that letter.
- An old address keeps its puzzle, badly drawn accents and all. A name that these rules write differently gets an address that ends in `&hand=2`, with its own saved line and signature. That includes a very long name in which an accent would touch its letter, since a hairline doesn't shrink with the writing. Every other name is written as it always was, at an address without that ending.

### The free page

A name's free page is at `?design=Otto`. Names are accepted and written as for a new puzzle.

- The tray has all ten strokes, and any of them may be used, once at most. Cards, keys, joins and faults are as in a puzzle. There's no Hint.
- The middle of the name's baseline starts at the middle of the page. Dragging the name moves it by whole units, with the line and the spots. It stops before the name, its tail or a spot would leave the page, and slides along that edge. The line doesn't stop it.
- A click elsewhere places a spot at the nearest whole unit, if all of it fits on the page, up to twelve. A click on a spot removes it. Spots show whether they're circled or smudged.
- A drag can start anywhere in the box round the name and its tail, or near it for a finger, but a click is on the name only if the spot would touch a letter. A click is on a spot within 14 units of its middle, and a finger's tap within 28.
- By keyboard, Tab reaches the name and then a crosshair. The arrows move either by 10 units, or by 1 with Shift, and Enter or Space clicks at the crosshair.
- The seal is at the line's end, rounded down to whole units. An empty line has none.
- Each drag, spot or change of nib is one move for Undo, and so is a run of arrow keys on the name. **Start over** clears the line and the spots, centers the name, and goes back to Medium.
- The design is saved after every move, and shared between tabs as a puzzle's line is. A stored design that breaks a rule is put right as it's read.
- With a stroke laid and no fault, **Draw it** has the pen draw the line, and the signature can be saved, whatever the spots.

### The nib

**Fine**, **Medium** and **Broad** start a design's line at a width of 2, 3 and 5. Only the free page has these buttons. The sheets and the made-up puzzles start at 3.

- The first stroke is scaled to the nib, and the rest follow as usual, in their order and turned as they were. A nib may be chosen even if the line then has a fault. Pressing the one in use does nothing.
- The tail keeps its path, and swells evenly to the nib's width. The letters are written as before.
- The nib is part of the design. It's saved, shared between tabs, and used by **Draw it**, the saved file and the Copybook's picture. A new design starts on Medium, as does one that was saved without a nib.
- The ticket didn't say what happens at the page's edge, so I decided. If a wider tail would leave the page, the name steps back just far enough to keep it on, which is one or two units. The spots never move. Undo takes back the step with the nib.

### Setting a puzzle

**Set as a puzzle** needs five things, and otherwise says the first that's missing.

1. Two strokes or more.
2. No fault.
3. At least one spot, and every spot circled.
4. The seal wholly on the page, touching neither the name nor its tail.
5. Clear spots, as for any new address.

- It opens the puzzle at `?set=Otto&code=…`, which works in any browser and has its own saved line and signature. The tray has just the line's strokes, unturned and in the usual order. Hints lead to the designer's line, but any line that keeps the rules wins.
- The puzzle starts at the design's nib, which the player can't change. The ticket didn't say so, but with another nib the designer's line wouldn't win. Fine and Broad have codes of a new kind, which no puzzle had before, and a Medium design has the address that it always had.
- Once it's signed, **Design my own** takes the place of Another flourish, and opens the form.
- The same design always gives the same address, in whatever order its spots were placed. The code is scrambled so that it doesn't show the answer at a glance, but it's no secret from someone who reads the program.
- Setting a puzzle neither signs it nor changes the design, and later changes to the design don't reach it.
- An address that can't be read, or whose design lacks one of the five things, shows "This link has no puzzle". It's never put right, as a stored design is.

## Limits

The owner has decided that these stay as they are. No address changes its puzzle.

- A damaged hand-set link may open another puzzle.
- Two tabs that save at the same instant may lose a move, since the browser's storage has no lock.
- An accent may touch a neighbor, as in Fî.
- The mark of ģ is drawn below, across its loop.

## What's proved

The judge is the code that decides whether a line keeps the rules. It sees ink as a row of overlapping round dabs, measured in hundredths of a page unit.

The proofs are about the judge and the moves. Three things that they all rely on are only tested: that the dabs follow each curve between its ends, that the screen shows what's judged and makes the move that you asked for, and that the browser gets back what you saved. A number that overflowed would stop the call, and a test tries the largest and smallest lines that a tray can make.

- **Joins** (chain.stet, puzzle.stet). The line has just your strokes, in your order. Each starts at exactly the position, heading and width at which the one before it ends, or for the first, the name's tail. Its ends are those in the table of strokes, scaled, turned and mirrored. It changes the width by exactly its own ratio, and narrows it only if it's reversed. Putting a fraction in lowest terms doesn't change its value.
- **Ink** (shape.stet, puzzle.stet, lettering.stet). The judge is given every dab of the strokes and of the letters. There's no gap or step at a join: each stroke begins with the very dab that ends the one before it, or the tail, whatever the nib.
- **Each stroke once** (arrangement.stet). Whatever you do, each stroke that was dealt is in exactly one place, the tray or the line, and there are no others. Moving or turning a stroke leaves the others as they were.
- **Faults** (fault.stet, ink.stet, dab.stet, puzzle.stet). A fault is reported exactly when a dab of a stroke is partly off the 1200 by 800 page, or has a point in common with a letter. It's the first such dab, with the right reason and the right stroke. The tail isn't searched for faults, since it starts on the name.
- **Spots** (spot.stet). A spot, of radius 8, is circled exactly when the line and its tail don't touch it, and close a ring that winds round it. That winding round a spot means enclosing it is proved only for a ring of three dabs, and tested for real ones.
- **Winning** (puzzle.stet). A line is signed exactly when the tray is empty, there's no fault, every spot is circled, and the line's end is within 28 units of the seal's middle.
- **Saved lines** (puzzle.stet, own_names.stet, commission.stet). A puzzle's stored line is laid again just as it was, if it has only that puzzle's strokes and none twice. It counts as a signature, and gets an own name's picture in the Copybook, exactly when the judge finds it signed. That the Copybook finds every signature, and leads to the right puzzle, is only tested.
- **Hints** (hint.stet). A hint keeps the start of your line as far as it agrees with the answer, and adds the answer's next stroke. The proof assumes that the answer has only dealt strokes, and none twice.
- **Accents** (accents.stet). In a new puzzle or a design, an accent above a letter doesn't touch that letter. One that has to be moved is clear of the rest of the name too, but one that stays may touch a neighbor. Which ink is the letter's, which accents have to move, and that a moved one is whole and above its letter, are only tested. So are ticks.
- **The free page** (design.stet). Whatever is done or stored, the name, its tail and the spots are wholly on the page, and there are at most twelve spots. A drag moves the spots just as far as the name, and never past where it was taken. The seal is at the line's end, rounded down. That a name fits the page at all is checked on every call. That a drag goes as far as it can, and whether a click places a spot, removes one or is refused, are only tested.
- **The nib** (design.stet, lettering.stet). A design's line starts at a width of 2, 3 or 5, as its nib says. A change of nib keeps the letters' shapes, the spots' places, and the strokes' order and turning. Giving the tail another width doesn't change its path. Dragging the name, clicking the page and moving a card never change the nib. Undo, Redo, Start over, that the tail swells evenly, and that the name steps back from the edge no further than it has to, are only tested.
- **The five things** (fitness.stet). A design is refused as a puzzle exactly when it lacks one of them, and the reason is for the first that it lacks. Where that thing has several reasons, the choice among them is only tested.
- **Hand-set puzzles** (setting.stet, fitness.stet). Whatever the address, a puzzle that opens has the five things, and hints win it. The order in which the spots were placed makes no difference to the address. That a design's address opens, and sets that very design with its nib, is only tested. A damaged address may open a different puzzle.

A puzzle that's made up for your name is checked by the judge on every call, before it's set, so it always has an answer. Likewise, a new address is checked for clear spots on every call. What counts as clear is only tested, there and in the five things.

## What's only tested

- **That what's drawn is what's judged.** No claim covers a view. Tests read the SVG paths back and lay them over the dabs: letters are within half a unit, and strokes within a fifteenth of their radius. They do that for generated lines on the page too, with their spots, seal and first fault. In Chromium they measure where the name, the line, the seal and a spot lie on the leaf. A spot's blot is up to 1.2 units from its true edge, and its splashes are only ornament.
- **That an address sets the same puzzle.** Seventeen made-up addresses, of both kinds, and five hand-set ones, with each nib among them, are held to known puzzles, natively and as the page's JavaScript. Checksums hold the sheets, the strokes, the letters and the accents of both kinds of address.
- **The rules for accents,** in the largest, a middling and the smallest writing: each accent on each letter, each pair of accents on seven letters, and each tick beside each letter. Also that other names keep their ink and their kind of address, and that the preview, the page, the Copybook and the saved file agree.
- **That curves become the right dabs** between their ends, with no gap, and no corner at a join, and that with any nib, the tail has no gap and doesn't touch the name again once it has left it.
- **That a winding count means being enclosed,** for rings of more than three dabs. It's compared with a flood fill, for every stroke and for rings that the tail closes.
- **The puzzles.** Every sheet can be signed, also by hints alone, and the first five have one answer each. A puzzle is found for generated names. The name, its tail and the marks lie on the page, and the sheets' spots are clear.
- **That work isn't lost.** Shuffled games of moves, hints and undos are read back after each move, from a reload and from a second tab. Stored things of each kind are damaged at random, and the page is compared with one where they were never saved.
- **That a signature can be had back.** After each step of shuffled games, the last line that signed is laid again and then undone. The Copybook leads back to each kind of puzzle, and lists them in order, with any character that a name can have. Its speed was measured by hand: with 30 signatures of seven strokes, the sheets show in 0.1 s, and an entry follows about every half second, from a worker.
- **The free page,** by mouse, touch and keyboard, in shuffled games in two tabs, and from stored designs that break the rules. Its speed was measured by hand: the name is dragged at about 55 frames a second with two strokes and twelve spots, and at about 16 with ten strokes.
- **The nib's buttons,** by mouse, touch and keyboard. One Undo gives the design back, also at the page's edge. The cards, the previews, the spots, the pen, the saved file, other tabs and the Copybook follow the nib, and a design that was saved without one opens on Medium.
- **Hand-set addresses.** Generated designs are read back from their codes, and two addresses are tried with each character dropped or changed. By hand, a Copybook with 30 hand-set signatures and 30 designs, all of ten strokes, filled in about a second.
- **The layout,** in twenty windows from 320 by 170 up: the whole leaf can be seen, and nothing is cut off or covered. In eight common ones the focus shows on every card of a puzzle, and in eight tight ones Tab reaches every control, on the free page too. The free page's leaf keeps its place whatever is said below it.
- **That a button stays under the pointer,** in thirteen of those windows, also when storage is full. The second press is tried by mouse and by touch.
- **The rest of the page:** the cards and their figures, the pen, undo, links, the keys and which card they turn, and that the Copybook asks the judge about what's stored.

## The code

It's all in site/src.

| Part | Files |
|-|-|
| Exact geometry | fraction, plane, stroke, chain |
| Ink | curve, dab, ink, shape, alphabet, accents, lettering |
| Judging | arrangement, fault, spot, puzzle |
| Puzzles | sheets, composer, commission, hint |
| Designs | nib_size, design, fitness, setting |
| State | handling, attempt, designing, progress, salvage, own_names |
| Drawing | outline, paper, marks, draft, signing, keepsake |
| Screens | app, desk, stage, free_page, pad, report, bench, card, tools, masthead, copybook, name_form, help |

Names are written in an alphabet of the page's own and not in a font, so the letters that you see are the ones that the line mustn't touch.

From Stet it uses the look, extra/sortable, extra/gestures, extra/undo, icons, dialog, tooltips and shortcuts. It leaves out toasts, which I tried for hints: they piled up over the page, so a hint is now a line above the buttons. The free page doesn't use extra/zoomable, whose drag and arrows pan a picture, since there they have to move the name.
