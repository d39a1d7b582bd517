import ../rules/dawn { second }
import ../rules/runner { Runner, Steer }
import ../streets/plan { Number, street_for }

// Long after daybreak, every lamp is out and everything is solid.
const full_day = 90 * second

fn track_for(street: Street, rival: Track?) -> Track {
  find_way(street, rival) else panic("no way was found")
}

// On street 678060, she has to stand and wait for a traffic signal.
test "the lamplighter gets home before daybreak, and then finds another way for her rival" {
  set_time_limit(120s)
  street = street_for(each(1, 2, 3, 4, 5, 270_109, 678_060, 999_999))
  rival = track_for(street, none)
  expect rival.ticks() < dawn.daybreak

  other = track_for(street, rival)
  expect legs_of(street).count(leg => main_floor(other, leg) != main_floor(rival, leg)) >= 3
}

test "her other way differs in most blocks, even where those ways are hard to find" {
  set_time_limit(120s)
  street = street_for(270_119)
  rival = track_for(street, none)
  other = track_for(street, rival)
  expect legs_of(street).count(leg => main_floor(other, leg) != main_floor(rival, leg)) >= 8
}

// Returns the heights that she stands at, midway along the leg.
fn floors_of(street: Street, take run: Run, leg: Leg, route: [Keys]) -> Set<Int> {
  var floors = Set<Int>()
  for keys in route {
    run.step(street, keys)
    is_standing = run.runner.footing == :ground and leg.is_midway(run.runner.x())
    if is_standing { floors.add(run.runner.body.bottom) }
  }

  floors
}

test "wherever a patient search finds a prompt way off her rival's floor, so does she" {
  set_time_limit(240s)
  street = street_for(each(1, 2, 270_109, 270_344))
  rival = track_for(street, none)
  for i, leg in legs_of(street) {
    floor = main_floor(rival, leg) else continue
    start = Run { runner: Runner(leg.from, 0), tick: i * 4 * second, corner: leg.from }
    known = search.cross(street, start, Leg { ..leg, avoided_floor: floor }, 30_000) else continue
    if known.size > 7 * second { continue }
    hers = cross_apart(street, start, leg, rival)
    expect (i, hers.map(keys => floors_of(street, start, leg, keys).has(floor))) == (i, false)
  }
}

test "a block can be crossed promptly, whenever she comes to it" (
  number: Number,
  block: u8,
  time: u8,
) {
  street = street_for(number)
  legs = legs_of(street)
  leg = legs[Int(block) % legs.size]
  start = Run { runner: Runner(leg.from, 0), tick: Int(time) * full_day / 255, corner: leg.from }
  keys = search.cross(street, start, leg, tries_per_leg) else panic("no way was found")
  expect keys.size < 10 * second
}

// She blunders about, and then stands still while dawn closes everything round her.
test "dawn never shuts her in" (number: Number, block: u8, blunders: List<(Steer, Bool)>) {
  street = street_for(number)
  corner = street.corners[Int(block) % street.corners.size]
  var run = Run { runner: Runner(corner, 0), tick: 35 * second, corner }
  for (steer, is_jumping) in blunders {
    for _ in 0..20 { run.step(street, Keys { steer, is_jumping }) }
    for _ in 0..10 { run.step(street, Keys { steer: :right }) }
  }

  while run.tick < full_day and not run.is_home { run.step(street, Keys {}) }
  expect can_go_on(street, run)
}

fn can_go_on(street: Street, run: Run) -> Bool {
  legs = legs_of(street)
  leg = legs.last_where(it => it.from <= run.runner.x()) else legs[0]
  run.is_home or search.cross(street, run, leg, tries_per_leg) is not none
}

// Wherever it has let her get to, everything then turns solid round her. The search won't take a
// fall, so she is given time to land or be put back.
test "the jar never shuts her in" (number: Number, block: u8, time: u8, blunders: List<Keys>) {
  set_time_limit(120s)
  street = street_for(number)
  corner = street.corners[Int(block) % street.corners.size]
  var run = Run { runner: Runner(corner, 0), tick: Int(time) * dawn.daybreak / 255, corner }
  for keys in blunders {
    for _ in 0..15 { run.step(street, Keys { steer: :right }) }
    run.step(street, keys)
    for _ in 0..20 { run.step(street, Keys { ..keys, uses_jar: false }) }
  }

  run.tick += full_day
  for _ in 0..3 * second { run.step(street, Keys {}) }
  expect can_go_on(street, run)
}
