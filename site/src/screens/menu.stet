// The title is in the sky and the choices are under the pavement, which leaves the street in view.
import icons { Icon }
import ../play/address
import ../play/game
import ../play/rivals
import ../play/timing
import ../streets/plan
import ./help { Help }
import ./times { Times }

type Sheet = help | times

pub view Menu() {
  var sheet: Sheet? = none

  <div class="menu">
    <header>
      <h1>
        <span class="red">"Last"</span>" "
        <span class="green">"Colors"</span>" "
        <span class="blue">"Before"</span>" "
        <span class="gold">"Dawn"</span>
      </h1>
      <p>
        "Paint is solid only under light that it can reflect. Anything black, you fall through."
      </p>
      if rivals.has_lost_runs {
        which = if rivals.saved.value.routes.size == 0 { "Your" } else { "Some" }
        <p class="lost" role="alert">"{which} saved runs couldn't be read."</p>
      }
      if rivals.unsaved.size > 0 {
        <p class="lost" role="alert">
          "{rivals.unsaved.size.with_noun("new best", "new bests")} couldn't be saved on this device."
        </p>
      }
    </header>
    <footer>
      <div class="choices">
        <StreetPicker/>
        <button class="primary run" autofocus on.click={game.start(:ready)}>
          "Run home"<Icon name={icons.arrow_right}/>
        </button>
      </div>
      <nav>
        <button class="ghost" on.click={@sheet = :help}>
          <Icon name={icons.lightbulb}/><span>"How to play"</span>
        </button>
        <button
          class="ghost"
          disabled={rivals.lamplighter is none}
          on.click={game.start(:watching)}
        >
          <Icon name={icons.eye}/><span>"Watch the lamplighter"</span>
        </button>
        <button class="ghost" on.click={address.go_to_tonight()}>
          <Icon name={icons.moon_star}/><span>"Tonight's street"</span>
        </button>
        <button class="ghost" on.click={@sheet = :times}>
          <Icon name={icons.trophy}/><span>"Best times"</span>
        </button>
      </nav>
    </footer>
  </div>
  if @sheet == :help { <Help on.close={@sheet = none}/> }
  if @sheet == :times { <Times on.close={@sheet = none}/> }
}

view StreetPicker() {
  <div class="picker">
    <button
      class="ghost icon"
      aria-label="Previous street"
      on.click={address.go_to(plan.before(address.number))}
    >
      <Icon name={icons.chevron_left}/>
    </button>
    <label>
      "No."
      <input
        aria-label="Street number"
        inputmode="numeric"
        value={address.number}
        on.change={address.go_to(value)}
      />
    </label>
    <div class="plate">
      <h2>{plan.name_of(address.number)}</h2>
      <p class="best">
        if rivals.best is some(best) {
          "Your best: {timing.seconds(best.ticks())} s"
        } else {
          "No best time yet"
        }
      </p>
    </div>
    <button
      class="ghost icon"
      aria-label="Next street"
      on.click={address.go_to(plan.after(address.number))}
    >
      <Icon name={icons.chevron_right}/>
    </button>
  </div>
}
