// The help sheet.
import icons { Icon }
import widgets/dialog
import widgets/shortcuts
import ./keys

pub view Help(on.close) {
  <dialog.Dialog class="help paper" aria-label="Help" on.close={on.close()}>
    <header>
      <h2>"Help"</h2>
      <button class="ghost icon" aria-label="Close" on.click={on.close()}>
        <Icon name={icons.x}/>
      </button>
    </header>
    <div class="columns">
      <div class="stack">
        <p>
          <b>"Look. "</b>
          "Drag to look around, and tap a crag to zoom in on it. The wheel or a pinch zooms too."
        </p>
        <p>
          <b>"Walk. "</b> "Hold a walk button, or " <kbd>"W"</kbd> " or " <kbd>"S"</kbd>
          ". The camera stays on its crag while the outline turns. Some faces show from only one bend, and some crags have none."
        </p>
        <p>
          <b>"Collect. "</b>
          "The camera wants a brow, a nose, lips and a chin, in that order, inside its frame. "
          "Views from the same side of a rock share a place in the album, and the best one keeps it. "
          "A face that looks another way gets its own, if you aim well away from the first."
        </p>
        <p>
          <b>"Match. "</b> "The guidebook (" <kbd>"G"</kbd>
          ") lists a district's best crags, each with a par, which is its author's best score. "
          "Any postcard of that crag matches the entry if it reaches par, and betters it if it beats par. "
          "“Follow” gives you directions to the author's spot, and “Show me” puts you in that very framing. "
          "Its contents show how far you've got in every district, and take you there."
        </p>
        <p>
          <b>"Return. "</b>
          "Open a postcard, and come back in ten thousand years. Some faces last, and new ones appear."
        </p>
        <p>
          <b>"Swap. "</b>
          "In the album, “Save album” downloads all your postcards as one file. "
          "“Add from file” adds those in such a file to yours, from another browser or a friend. "
          "It asks before it replaces any with a better one of the same view."
        </p>
      </div>
      <shortcuts.Sheet commands={keys.commands}/>
    </div>
  </dialog.Dialog>
}
