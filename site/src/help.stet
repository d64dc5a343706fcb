// The rules, as the player reads them.
import widgets/shortcuts
import ./tools

pub view Help() {
  <div class="help">
    <p>
      "Build one unbroken line from the end of the name. " <strong>"Circle every ink spot"</strong>
      ", "
      <strong>"finish at the seal"</strong>
      ", and use "
      <strong>"each stroke once"</strong> "."
    </p>
    <ul>
      <li>
        "Every stroke is thicker at one end, and is resized to match the width of the one before. "
        "So a stroke that swells ×2 doubles everything after it."
      </li>
      <li>
        <strong>"Reverse"</strong>
        " a stroke to draw it from its thick end, so that it shrinks what follows. "
        <strong>"Mirror"</strong>
        " it to bend it the other way. Drag the cards to change their order."
      </li>
      <li>
        "A spot is circled when the line closes a ring round it without touching it. "
        "The line may cross itself as often as you like."
      </li>
      <li>
        "No part of the line may leave the page or touch the letters of the name. "
        "It may cross the tail that runs from the last letter to the first stroke."
      </li>
    </ul>
    <shortcuts.Sheet commands={tools.commands} class="wide-only"/>
    <DesignHelp/>
  </div>
}

view DesignHelp() {
  <h3>"Design your own"</h3>
  <ul>
    <li>
      "Under Your own name, " <strong>"Design my own"</strong>
      " opens a free page. Use any of the ten strokes, each once at most. "
      "The seal follows the end of the line, and there's no Hint."
    </li>
    <li>
      <strong>"Drag the name"</strong>
      " to move it, with its line and spots. "
      <strong>"Click or tap"</strong>
      " elsewhere to place a spot, up to twelve, and on a spot to remove it. "
      "Undo takes back each of those, and Start over centers the name again."
    </li>
    <li>
      "Choose a " <strong>"nib"</strong>
      " to make the whole line smaller or larger. Fine, Medium and Broad start it at a width of 2, 3 and 5. "
      "The nib is saved with the design. Undo takes back a change of nib, and Start over goes back to Medium. "
      "The sheets and the made-up puzzles always start at 3."
    </li>
    <li>
      "By keyboard, Tab to the name, or on to the crosshair. The arrows move either by 10, "
      "or by 1 with Shift, and Enter places or removes a spot."
    </li>
    <li>
      "With a stroke laid and no fault, " <strong>"Draw it"</strong>
      " has the pen draw the line, and you can save the signature."
    </li>
  </ul>
  <p><strong>"Set as a puzzle"</strong> " needs five things:"</p>
  <ol>
    <li>"Two strokes or more."</li>
    <li>"No fault."</li>
    <li>"At least one spot, and every spot circled."</li>
    <li>"The seal wholly on the page, touching neither the name nor its tail."</li>
    <li>"Spots that are clear of each other, the seal, the name and its tail."</li>
  </ol>
  <p>
    "Send its address to a friend. They get just your strokes and your nib, and hints lead to your line, "
    "but any line that keeps the rules wins. Changing your design later doesn't change the puzzle. "
    "The Copybook keeps your designs, and the hand-set puzzles that you've signed."
  </p>
}
