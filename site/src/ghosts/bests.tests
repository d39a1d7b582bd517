import ../playing { fall_with_full_jar, jar_frame, way_on, way_through }
import ../rules/color { white }
import ../rules/rect { Rect }
import ../rules/lamp { Beam, Lamp }
import ../rules/runner { Keys }
import ../rules/street { Surface }
import ../streets/saved_runs { borrowed_again, bridged, written_out }

// Holding right gets to this door in 54 ticks.
fn short_street() -> Street {
  beam = Beam { x: 0, top: 3000, bottom: -100, mouth: 100, spread: 900 }
  Street {
    surfaces: [
      Surface {
        kind: :paving,
        rect: Rect { left: -1000, right: 10_000, bottom: -600, top: 0 },
        paint: white,
      },
    ],
    lamps: [Lamp { fixture: :street_lamp, beam, color: white, out_at: 9999 }],
    door: Rect { left: 8000, right: 9000, bottom: 0, top: 2000 },
  }
}

fn after_waiting(ticks: Int) -> Track {
  keys = List.filled(ticks, Keys {}) + List.filled(54, Keys { steer: :right })
  Track.of(short_street(), keys) else panic("she gets home")
}

test "the best is the fastest run that was offered" (waits: List<u8>) {
  street = short_street()
  var bests = Bests {}, fastest: Int? = none
  for wait in waits {
    expect bests.offer(5, street, after_waiting(wait)) == fastest
    fastest = min(54 + Int(wait), fastest else 999)
  }

  expect bests.track_on(5, street)?.ticks() == fastest
  expect bests.track_on(6, street) is none
}

test "a saved route that doesn't get home is no best, however short it is" {
  street = short_street()
  var bests = Bests {}
  bests.routes[5] = each("", "rrr", "not a route")
  expect bests.track_on(5, street) is none
  expect bests.offer(5, street, after_waiting(100)) is none
  expect bests.track_on(5, street)?.ticks() == 154
}

fn way_home(start: [Keys]) -> Track {
  street = plan.street_for(1)
  Track.of(street, way_on(start, street.door.left)) else panic("she gets home")
}

test "a best is read back as it was run, and is only marked if it threw a light that it kept" {
  street = plan.street_for(1)
  for (start, mark) in [
    (fall_with_full_jar() + jar_frame(), "+"),
    (fall_with_full_jar(), ""),
    (jar_frame() + jar_frame(), ""),
  ] {
    track = way_home(start)
    var bests = Bests {}
    expect bests.offer(1, street, track) is none
    expect bests.routes.get(1) == mark + route.spell(track.route)
    again = Bests.read(json.encode(bests))
    expect again == bests and again.track_on(1, street) == track
  }
}

test "two entries for a street are raced by their own rules, and the winner keeps its own" {
  slower = written_out(borrowed_again)
  faster = "+" + route.spell(way_home(fall_with_full_jar() + jar_frame()).route)
  for (winner, loser) in [(faster, slower), (written_out(bridged), slower)] {
    for entries in [[winner, loser], [loser, winner]] {
      text = entries.map(it => json.encode((1, it))).join(",")
      expect Bests.read(text).routes.get(1) == winner
    }
  }
}

fn real_bests() -> Bests {
  Bests { routes: Map.of([1, 2, 3], number => (number, route.spell(way_through(number).route))) }
}

// Each way to drop, add or change one character near either end, and to cut the entry short there.
// Changing the first digit gives it another entry's street.
fn damaged_copies(entry: Str) -> List<Text> {
  var copies = List<Text>()
  for at in 0..entry.size {
    if 6 <= at < entry.size - 4 { continue }
    copies.push(entry[..at])
    for added in ["", "[", "]", "\{", "}", "\"", ",", "\\", "\n", "1", "2", "3", "r", "я"] {
      for rest in [entry[at..], entry[at + 1..]] { copies.push("{entry[..at]}{added}{rest}") }
    }
  }

  copies
}

test "damage to one entry never costs another" {
  set_time_limit(120s)
  whole = real_bests()
  text = json.encode(whole)
  for damaged, letters in whole.routes {
    entry = json.encode((damaged, letters))
    for wreck in damaged_copies(entry) {
      found = Bests.read(text.replace(entry, wreck)).routes
      lost =
        whole.routes.keys().filter(it => it != damaged and found.get(it) != whole.routes.get(it))
      expect (wreck.first_bytes(8), lost) == (wreck.first_bytes(8), [])
    }
  }
}

type Scrap = open | close | brace | quote | comma | backslash | entry | words(Text)

fn rubbish(scraps: [Scrap]) -> Text {
  scraps
    .map(scrap => match scrap {
      :open => "["
      :close => "]"
      :brace => "\{"
      :quote => "\""
      :comma => ","
      :backslash => "\\"
      :entry => "[3,7]"
      :words(words) => words
    })
    .join("")
}

test "an entry is read whatever is around it" (
  before: List<Scrap>,
  keys: List<Keys>,
  after: List<Scrap>,
) {
  letters = route.spell(keys)
  text = "{rubbish(before)}[412,\"{letters}\"]{rubbish(after)}"

  // These keys don't get home, so they can't take the place of an earlier entry for their street.
  earlier = Bests.read(rubbish(before)).routes.get(412)
  expect Bests.read(text).routes.get(412) == (earlier else letters)
}

test "a best is read though a scrap beside it names the same street" {
  letters = route.spell(way_through(412).route)
  (entry, scrap) = (json.encode((412, letters)), each(`412,""`, `[412,""`, `[412,"l"]`))
  for text in ["{scrap}{entry}", "{entry}{scrap}"] {
    expect Bests.read(text).routes.get(412) == letters
  }
}

test "what was saved reads back whole, with no damage" (runs: List<(Number, List<Keys>)>) {
  saved = Bests { routes: Map.of(runs, ((number, keys)) => (Int(number), route.spell(keys))) }
  expect Bests.read(json.encode(saved)) == saved
  expect Bests.read(json.pretty(json.encode(saved))) == saved
}

test "anything that's left out is noticed" {
  wreck = each(
    "[3,7]",
    "null",
    "[3]",
    `[3,"r?"]`,
    `[3,"r+"]`,
    `[3,"++r"]`,
    `[0,"r"]`,
    `["3","r"]`,
    `[3,"r`,
    `[1,"l"]`,
  )
  found = Bests.read(`{"routes":[[1,"r"],` + wreck + "]}")
  expect found.was_damaged and found.routes.keys() == [1]
}
