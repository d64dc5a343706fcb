// The rules, as the player reads them.
import widgets/shortcuts
import ./tools

pub view Help() {
  <div class="help">
    <p>
      "Build one unbroken line from the end of the name. " <strong>"Circle every ink spot"</strong>
      ", "
      <strong>"finish at the seal"</strong>
      ", and use "
      <strong>"each stroke once"</strong> "."
    </p>
    <ul>
      <li>
        "Every stroke is thicker at one end, and is resized to match the width of the one before. "
        "So a stroke that swells ×2 doubles everything after it."
      </li>
      <li>
        <strong>"Reverse"</strong>
        " a stroke to draw it from its thick end, so that it shrinks what follows. "
        <strong>"Mirror"</strong>
        " it to bend it the other way. Drag the cards to change their order."
      </li>
      <li>
        "A spot is circled when the line closes a ring round it without touching it. "
        "The line may cross itself as often as you like."
      </li>
      <li>
        "No part of the line may leave the page or touch the letters of the name. "
        "It may cross the tail that runs from the last letter to the first stroke."
      </li>
    </ul>
    <shortcuts.Sheet commands={tools.commands} class="wide-only"/>
  </div>
}
