// The two ghosts of the street that's open.
import storage
import worker
import ./address
import ../ghosts/bests { Bests }
import ../ghosts/lamplighter { find_way }
import ../rules/route { Track }

// Stet's notice of a failed save would lie over the pads, and is only given once.
pub live saved =
  storage.slot("best-runs", Bests {}, from_text: text => Bests.read(text), shows_notice: false)

pub live best = @saved.value.track_on(address.number, address.street)

// The streets whose bests would be gone after a reload. The next save that works includes them.
pub var unsaved = Set<Int>()
pub live is_best_unsaved = @unsaved.has(address.number)

// Only the open street's run is played through, since a year of them would take many seconds.
pub live has_lost_runs =
  @saved.value.was_damaged or (@saved.value.routes.has(address.number) and @best is none)

// Earlier versions left all the bests under this key, if they saved a run while one was damaged.
const set_aside = "best-runs.unread"

task recover_bests {
  text = Storage.get(:local, set_aside) else return
  @saved.change(bests => bests.take_in(text))
  if not @saved.has_failed { _ = Storage.set(:local, set_aside, none) }
}

// This is none for the moment that she takes to find her way.
pub var lamplighter: Track? = none

task guide_lamplighter {
  restart on address.number, @best

  @lamplighter = none
  (street, rival) = (address.street, @best)
  found = await worker.run(() => find_way(street, rival)) else return
  @lamplighter = found
}

// Returns the best time from before this run, which another tab may only just have set.
pub fn record(track: Track) -> Int? {
  (number, street) = (address.number, address.street)
  previous_best = @saved.change(bests => bests.offer(number, street, track))
  is_new_best = if previous_best is some(ticks) { track.ticks() < ticks } else { true }
  if not @saved.has_failed { @unsaved = Set() } else if is_new_best { @unsaved.add(number) }
  previous_best
}
