import widgets/dialog
import ../picture/ink { Ink }
import ../play/address
import ../play/game { Outcome }
import ../play/keyboard
import ../play/rivals
import ../play/timing
import ../play/verdict
import ../rules/route { Track }
import ../streets/plan
import ./touch

pub view Result(outcome: Outcome) {
  ticks = outcome.track.ticks()

  <dialog.Dialog
    class="result"
    aria-label="Result"
    on.close={game.start(:menu)}
    on.keydown={keyboard.key_down(event)}
    on.pointerdown={touch.notice_pointer(event)}
  >
    <h2>{verdict.headline(ticks)}</h2>
    <p class="time">"{timing.seconds(ticks)} s"</p>
    <ul class="verdicts">
      <li class="best">{verdict.against_best(ticks, outcome.previous_best)}</li>
      if outcome.lamplighter is some(hers) {
        <li class="lamplighter">{verdict.against_lamplighter(ticks, hers.ticks())}</li>
      }
      <li>
        if outcome.falls == 0 { "No falls" } else { {outcome.falls.with_noun("fall", "falls")} }
      </li>
      <li>{verdict.borrowings(outcome.track.loans.size)}</li>
    </ul>
    if rivals.is_best_unsaved {
      <p class="unsaved" role="alert">"Your best couldn't be saved on this device."</p>
    }
    <Ways outcome={outcome}/>
    <div class="buttons">
      <button class="primary" autofocus on.click={game.start(:ready)}>"Run again"</button>
      <button disabled={rivals.lamplighter is none} on.click={game.start(:watching)}>
        "Watch another way"
      </button>
      <button on.click={address.go_to(plan.after(address.number))}>"Next street"</button>
    </div>
  </dialog.Dialog>
}

// The whole street from end to end. Its units are millimeters, and y is flipped to go up.
view Ways(outcome: Outcome) {
  <figure>
    <svg
      viewBox="-3000 -16500 {address.street.door.right + 9000} 20500"
      preserveAspectRatio="none"
      role="img"
      aria-label="The ways that you and the lamplighter took"
    >
      <g transform="scale(1 -1)">
        for i, surface in address.street.surfaces key i {
          (area, paint) = (surface.rect, Ink.of(surface.paint))
          <rect
            x={area.left}
            y={area.bottom}
            width={area.right - area.left}
            height={area.top - area.bottom}
            fill="rgb({paint.red} {paint.green} {paint.blue})"
          />
        }

        // The lines get thinner toward the front, so the lamplighter's shows on both sides of hers.
        if outcome.lamplighter is some(hers) {
          <path class="lamplighter" stroke-width="5" d={outline(hers)}/>
        }
        <path class="edging" stroke-width="2.5" d={outline(outcome.track)}/>
        <path class="her" stroke-width="1.5" d={outline(outcome.track)}/>
      </g>
    </svg>
    <figcaption>
      <span class="her">"Your way"</span>
      if outcome.lamplighter is not none { <span class="lamplighter">"The lamplighter's"</span> }
    </figcaption>
  </figure>
}

fn outline(track: Track) -> Text {
  var path = ""
  for stroke in track.strokes { path.add("M" + stroke.map(((x, y)) => "{x} {y}").join(" ")) }

  path
}
