// The state of the game, and everything that changes it.
import ./address
import ./controls { Button, Controls }
import ./cues
import ./hints { Hints }
import ./preferences
import ./rivals
import ./sound
import ../picture/camera { Focus }
import ../rules/dawn
import ../rules/route { Track }
import ../rules/run { Run }
import ../rules/runner { Keys }

// The lamplighter runs behind the menu, and in full view while the player is watching. The clock
// doesn't start until the first key of a run, which is what `ready` waits for.
pub type Phase = menu | watching | ready | running | paused | home

// The ghosts are the ones that she raced, since a new best changes them both.
pub data Outcome { track: Track, falls: Int, previous_best: Int?, lamplighter: Track? }

pub var phase = Phase.menu
pub var run = Run {}
pub var focus = Focus {}
pub var controls = Controls()
pub var outcome: Outcome? = none
pub var hints = Hints()
var route: List<Keys> = []
var ticks_at_door = 0
var before_pause = (Phase.ready, Controls())

pub live is_playing = @phase is :ready | :running
pub live is_showing_lamplighter = @phase is :menu | :watching

// The result waits a moment, so that a last press of Space doesn't land on its button.
pub live has_settled = @phase == :home and @ticks_at_door >= dawn.second

pub fn start(next: Phase) {
  rewind()
  @controls = Controls().with_keys_of(@controls)
  @hints = Hints()
  @outcome = none
  @phase = next
  if next != :menu { Window.focus("stage") }
}

fn rewind() {
  @run = Run {}
  @route = []
  @ticks_at_door = 0
  @focus = Focus {}
}

task leave_with_street {
  restart on address.number

  start(:menu)
}

pub fn pause() {
  if not @is_playing { return }
  @before_pause = (@phase, @controls)
  @phase = :paused
}

pub fn resume() {
  if @phase != :paused { return }
  (phase_before, controls_before) = @before_pause
  @phase = phase_before
  @controls = controls_before.with_keys_of(@controls)
  Window.focus("stage")
}

// This is what Escape does.
pub fn back_out() {
  match @phase {
    :running => pause()
    :paused => resume()
    :ready | :watching | :home => start(:menu)
    :menu => return
  }
}

// Keys are followed in every phase, but only a new press in play starts the clock or a jump, or
// uses the jar.
pub fn press(source: Str, button: Button, is_repeat: Bool = false) {
  if not @is_playing or is_repeat or @controls.has(source, button) {
    @controls.hold(source, button)
    return
  }

  @controls.press(source, button, is_leaping: @run.runner.is_leaping())
  @phase = :running
}

pub fn release(source: Str) { @controls.release(source) }

// Every key is let go, since a release that comes in another window is never heard.
task pause_when_away {
  loop {
    await Window.wait_for(["blur", "visibilitychange"])
    if @phase == :running { pause() }
    @controls = Controls()
  }
}

pub fn tick() {
  match @phase {
    :menu if Window.matches_media("(prefers-reduced-motion: reduce)") => return
    :menu | :watching => follow_lamplighter()
    :running => step()
    :home => @ticks_at_door += 1
    :ready | :paused => return
  }

  @focus.follow(@run.runner.body)
}

fn step() {
  before = @run
  @route.push(@controls.drive(edit @run, address.street))
  for cue in cues.between(address.street, before, @run) {
    @hints.notice(cue, @run.tick)
    if preferences.plays_sound { sound.play(cue) }
  }

  @hints.notice_jar(@run, address.street)
  if @run.is_home { finish() }
}

fn finish() {
  track = Track.of(address.street, @route) else panic("a run replays as it was played")
  lamplighter = rivals.lamplighter
  previous_best = rivals.record(track)
  @outcome = Outcome { track, falls: @run.falls, previous_best, lamplighter }
  @phase = :home
}

// Her keys only make sense from the start, so a new way starts her over.
task restart_lamplighter {
  restart on rivals.lamplighter

  if @is_showing_lamplighter { rewind() }
}

fn follow_lamplighter() {
  guide = rivals.lamplighter else return
  if guide.route.get(@run.tick) is some(keys) {
    @run.step(address.street, keys)
  } else {
    @ticks_at_door += 1
    if @ticks_at_door > 2 * dawn.second { rewind() }
  }
}
