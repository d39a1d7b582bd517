// The state of the game, and everything that changes it.
import ./controls { Button, Controls }
import ../rules/run { Run }
import ../streets/plan { Number }

// The clock doesn't start until the first key of a run, which is what `ready` waits for.
pub type Phase = menu | ready | running | paused | home

pub var phase = Phase.menu
pub var number: Number = 1
pub live street = plan.street_for(@number)
pub var run = Run {}
pub var controls = Controls()

// Where the camera is looking. It trails the runner, so that it glides back after a fall.
pub var focus_x = 0

pub fn get_ready() {
  @run = Run {}
  @focus_x = 0
  @controls = Controls()
  @phase = :ready
  Window.focus("stage")
}

pub fn show_menu() {
  get_ready()
  @phase = :menu
}

pub fn pause() {
  if @phase == :running { @phase = :paused }
}

pub fn resume() {
  if @phase == :paused { @phase = :running }
  Window.focus("stage")
}

pub live is_playing = @phase is :ready | :running

pub fn press(source: Str, button: Button) {
  if not @is_playing { return }
  @controls.press(source, button)
  @phase = :running
}

pub fn release(source: Str) { @controls.release(source) }

// A key that's let go in another window is never reported.
task pause_when_away {
  loop {
    await Window.wait_for(["blur", "visibilitychange"])
    @controls = Controls()
    pause()
  }
}

pub fn tick() {
  if @phase == :running { step() }
  if @phase != :paused { @focus_x += (@run.runner.x() - @focus_x) / 8 }
}

fn step() {
  keys = @controls.next_keys()
  @run.step(@street, keys)
  if @run.is_home { @phase = :home }
}
