// The best run on each street. Only its keys are saved, and its time is how many of them there are,
// so a best time and its ghost can't come apart.
import json { Json }
import ../rules/route { Track }
import ../rules/runner { Keys }
import ../rules/street { Street }
import ../streets/plan { Number }

pub data Bests { routes: Map<Int, Text> = Map(), was_damaged: Bool = false }
pub Bests is Json { skip was_damaged }

pub fn Bests.read(text: Str) -> Bests {
  var bests = Bests {}
  bests.take_in(text)
  bests
}

// An entry is saved as [412,"rrRR"]. Each is found by its own brackets and read by itself, since
// damage to another may have left the whole no longer JSON.
pub fn Bests.take_in(edit self, text: Str) {
  var entries = 0
  for piece in text.split('[') {
    (number, letters) = entry_at_start_of(piece) else continue
    @restore(number, letters)
    entries += 1
  }

  if json.try_decode<Bests>(text)?.routes.size != entries { @was_damaged = true }
}

fn entry_at_start_of(piece: Str) -> (Number, Text)? {
  (number, letters) = try json.try_decode<(Number, Text)>("[{piece.cut(']').0}]")
  if route.read_route(letters) is none { none } else { (number, letters) }
}

// An entry with a damaged number may name another's street, so two for one street are raced.
fn Bests.restore(edit self, number: Number, letters: Str) {
  spec street_named = plan.street_for(number)

  // Whatever the entry holds, it costs no other: each street keeps its best, or gets a faster one.
  claim every other: Int {
    other == number or @routes.get(other) == (old @routes).get(other)
  }

  claim if (old self).track_on(number, street_named) is some(before) {
    @track_on(number, street_named) is some(after) and after.ticks() <= before.ticks()
  }

  // Nor does another cost it, if it gets home.
  claim if route.read_route(letters) is some(keys) and Track.of(street_named, keys) is not none {
    @track_on(number, street_named) is some(after) and after.ticks() <= keys.size
  }

  if not @routes.has(number) {
    @routes[number] = letters
    return
  }

  street = plan.street_for(number)
  keys = route.read_route(letters) else return
  if Track.of(street, keys) is some(track) { _ = @offer(number, street, track) }
}

// A saved route that doesn't get home, as one that was edited by hand might not, counts as none.
pub fn Bests.track_on(self, number: Int, street: Street) -> Track? {
  // A route that was saved is found again, for as long as it gets home.
  claim every keys: List<Keys> {
    if @routes.get(number) == route.spell(keys) { result == Track.of(street, keys) }
  }

  claim if not @routes.has(number) { result is none }

  letters = try @routes.get(number)
  Track.of(street, try route.read_route(letters))
}

// Keeps the run if it beats the best, and returns the time that it had to beat.
pub fn Bests.offer(edit self, number: Int, street: Street, track: Track) -> Int? {
  claim result == (old self).track_on(number, street).map(best => best.route.size)

  // A best is never replaced by a run that's slower, or only as fast.
  claim if result is some(best) and best <= track.route.size {
    identical(self, old self)
  } else {
    @routes.get(number) == route.spell(track.route)
  }

  // No record is lost: the best that's read back afterward is the faster of the two.
  claim if Track.of(street, track.route) is not none {
    @track_on(number, street) is some(best)
      and best.route.size == min(track.route.size, result else track.route.size)
  }

  // A run on one street never touches another's.
  claim every other: Int {
    other == number or @routes.get(other) == (old @routes).get(other)
  }

  to_beat = @track_on(number, street).map(best => best.route.size)
  if to_beat is some(best) and best <= track.route.size { return best }
  @routes[number] = route.spell(track.route)
  to_beat
}
