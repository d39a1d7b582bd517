import widgets/dialog
import widgets/shortcuts
import ../picture/ink { Ink }
import ../play/keyboard
import ../rules/color { Color }

const paints: List<(Text, Color)> = [
  ("Red", color.red),
  ("Green", color.green),
  ("Blue", color.blue),
  ("Yellow", color.yellow),
  ("White", color.white),
]

pub view Help(on.close) {
  <dialog.Dialog class="help" aria-label="How to play" on.close={on.close()}>
    <h2>"How to play"</h2>
    <p>
      "Get to the door at the end of the street. A thing is solid only while it reflects some of "
      "the light on it. Try the lamps:"
    </p>
    <Sampler/>
    <ul>
      <li>"Stitches on a black thing show its paint. They crawl when it's about to change."</li>
      <li>"The lamps go out one by one. That takes floors away, but it opens shutters too."</li>
      <li>"Dawn comes down from the roofs in a minute, and makes everything solid."</li>
      <li>"Nothing turns solid while you're in it, and a fall only sends you back to a corner."</li>
      <li>
        "The blue ghost is your best run. The gold one, the lamplighter, looks for another way."
      </li>
    </ul>
    <p>
      "Run with "
      <kbd>"←"</kbd>" "
      <kbd>"→"</kbd>
      " or "
      <kbd>"A"</kbd>" "
      <kbd>"D"</kbd>
      ". Jump with "
      <kbd>"Space"</kbd>", "
      <kbd>"↑"</kbd>
      " or "
      <kbd>"W"</kbd>
      ", and hold it to go higher. Keep jumping at a wall to climb it."
    </p>
    <p>
      "Use your jar with "
      <kbd>"↓"</kbd>
      " or "
      <kbd>"S"</kbd>
      ", or its pad. Empty, it borrows the light of the marked lamp, which goes dark for three "
      "seconds and may open a wall. Full, it throws that light ahead of you, to bridge a gap for "
      "three seconds. A fall keeps the light in the jar."
    </p>
    <shortcuts.Sheet commands={keyboard.commands}/>
    <button class="primary" on.click={on.close()}>"Got it"</button>
  </dialog.Dialog>
}

// Five awnings under three lamps, by the same rule as the street.
view Sampler() {
  var light = color.green

  <div class="sampler">
    <div class="lamps">
      <label><input type="checkbox" role="switch" checked={edit @light.has_red}/>"Red lamp"</label>
      <label>
        <input type="checkbox" role="switch" checked={edit @light.has_green}/>"Green lamp"
      </label>
      <label>
        <input type="checkbox" role="switch" checked={edit @light.has_blue}/>"Blue lamp"
      </label>
    </div>
    <div class="awnings">
      for (name, paint) in paints key name {
        (shown, thread) = (Ink.of(paint.under(@light)), Ink.of(paint))
        is_solid = paint.under(@light) != color.black
        <div>
          <i
            class.stitched={not is_solid}
            style.background-color="rgb({shown.red} {shown.green} {shown.blue})"
            style.color="rgb({thread.red} {thread.green} {thread.blue})"
          ></i>
          <span>"{name} paint"</span>
          <b>
            if is_solid { "solid" } else { "open" }
          </b>
        </div>
      }
    </div>
  </div>
}
