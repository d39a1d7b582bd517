// The best run on each street. It's saved as its keys, and its time is how many of them there are,
// so a best time and its ghost can't come apart.
import json { Json }
import ../rules/route { Track }
import ../rules/run { FallRule }
import ../rules/runner { Keys }
import ../rules/street { Street }
import ../streets/plan { Number }

pub data Bests { routes: Map<Int, Text> = Map(), was_damaged: Bool = false }
pub Bests is Json { skip was_damaged }

// Bests were first saved when a fall emptied the jar, so plain letters are played by that rule.
// This goes before the letters of a run that needs the light to be kept.
const keeping_mark = "+"

fn read_entry(letters: Str) -> (List<Keys>, FallRule)? {
  match letters.strip_prefix(keeping_mark) {
    some(rest) => (try route.read_route(rest), :keeps_light)
    none => (try route.read_route(letters), :spills_light)
  }
}

// A run only gets the mark if it needs it, since a tab with an earlier version would drop it.
fn spell_entry(street: Street, track: Track) -> Text {
  letters = route.spell(track.route)
  if Track.of(street, track.route, rule: :spills_light) == track {
    letters
  } else {
    keeping_mark + letters
  }
}

pub fn Bests.read(text: Str) -> Bests {
  var bests = Bests {}
  bests.take_in(text)
  bests
}

// An entry is saved as [412,"rrRR"]. Each is found by its own brackets and read by itself, since
// damage to another may have left the whole no longer JSON.
pub fn Bests.take_in(edit self, text: Str) {
  var entries = 0
  for piece in text.split('[') {
    (number, letters) = entry_at_start_of(piece) else continue
    @restore(number, letters)
    entries += 1
  }

  if json.try_decode<Bests>(text)?.routes.size != entries { @was_damaged = true }
}

fn entry_at_start_of(piece: Str) -> (Number, Text)? {
  (number, letters) = try json.try_decode<(Number, Text)>("[{piece.cut(']').0}]")
  if read_entry(letters) is none { none } else { (number, letters) }
}

// An entry with a damaged number may name another's street, so two for one street are raced.
fn Bests.restore(edit self, number: Number, letters: Str) {
  spec street_named = plan.street_for(number)

  // Whatever the entry holds, it costs no other: each street keeps its best, or gets a faster one.
  claim every other: Int {
    other == number or @routes.get(other) == (old @routes).get(other)
  }

  claim if (old self).track_on(number, street_named) is some(before) {
    @track_on(number, street_named) is some(after) and after.ticks() <= before.ticks()
  }

  // Nor does another cost it, if it gets home.
  claim if read_entry(letters) is some((keys, rule))
      and Track.of(street_named, keys, rule) is not none {
    @track_on(number, street_named) is some(after) and after.ticks() <= keys.size
  }

  if not @routes.has(number) {
    @routes[number] = letters
    return
  }

  street = plan.street_for(number)
  (keys, rule) = read_entry(letters) else return
  if Track.of(street, keys, rule) is some(track) { _ = @offer(number, street, track) }
}

// A saved route that doesn't get home, as one that was edited by hand might not, counts as none.
pub fn Bests.track_on(self, number: Int, street: Street) -> Track? {
  // A route that was saved is found again, for as long as it gets home. One with no mark is played
  // by the rule that every earlier version had.
  claim every keys: List<Keys> {
    if @routes.get(number) == route.spell(keys) {
      result == Track.of(street, keys, rule: :spills_light)
    }
  }

  claim every keys: List<Keys> {
    if @routes.get(number) == keeping_mark + route.spell(keys) { result == Track.of(street, keys) }
  }

  claim if not @routes.has(number) { result is none }

  (keys, rule) = try read_entry(try @routes.get(number))
  Track.of(street, keys, rule)
}

// Keeps the run if it beats the best, and returns the time that it had to beat.
pub fn Bests.offer(edit self, number: Int, street: Street, track: Track) -> Int? {
  claim result == (old self).track_on(number, street).map(best => best.route.size)

  // A best is never replaced by a run that's slower, or only as fast.
  claim if result is some(best) and best <= track.route.size {
    identical(self, old self)
  } else {
    @routes.get(number) == spell_entry(street, track)
  }

  // No record is lost: the best that's read back afterward is the faster of the two.
  spec is_real = any rule: FallRule { Track.of(street, track.route, rule) == track }
  claim if Track.of(street, track.route) is not none or is_real {
    @track_on(number, street) is some(best)
      and best.route.size == min(track.route.size, result else track.route.size)
  }

  // A new best comes back as the very run that it was, whichever rule it was played by.
  claim if is_real and (if result is some(best) { track.route.size < best }) {
    @track_on(number, street) == track
  }

  // A run on one street never touches another's.
  claim every other: Int {
    other == number or @routes.get(other) == (old @routes).get(other)
  }

  to_beat = @track_on(number, street).map(best => best.route.size)
  if to_beat is some(best) and best <= track.route.size { return best }
  @routes[number] = spell_entry(street, track)
  to_beat
}
