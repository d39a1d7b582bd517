import ../rules/color { black }
import ../rules/dawn
import ../rules/run { Run }
import ../rules/runner { Runner }

test "a number always gives the same street, and the next gives another" {
  expect street_for(7) == street_for(7)
  expect street_for(7) != street_for(8)
  expect name_of(1) == "Lantern Row" and name_of(2) == "Magpie Lane"
}

// What's proved of a street says nothing of a number that the builder panics on, so all are tried.
test "every number gives a street, with all its blocks" {
  set_time_limit(120s)
  first = 1 + each(0..9) * 111_111
  for number in first..first + 111_111 { expect street_for(number).corners.size == 12 }
}

test "no two surfaces overlap" (number: Number) {
  surfaces = street_for(number).surfaces
  for i, surface in surfaces {
    expect not surfaces[..i].any(other => other.rect.overlaps(surface.rect))
  }
}

test "every corner has room for her, and holds her up from night to day" (number: Number) {
  street = street_for(number)
  expect street.corners[0] == 0
  for corner in street.corners {
    body = Runner(corner, 0).body
    expect not street.surfaces.any(surface => surface.rect.overlaps(body))
    floor = street.surfaces.first_where(surface => body.gap_to(surface.rect, :down) == 0)
      else panic("a corner is paved")

    // Only a lamp that goes out can take light away.
    for tick in street.lamps.map(lamp => lamp.out_at) + [0] {
      expect floor.paint.under(street.light_on(floor.rect, tick, [])) != black
    }
  }
}

test "the run starts at night, and in the end daylight makes every surface solid" (number: Number) {
  street = street_for(number)
  far_away = Runner(0, 99_000)
  expect street.surfaces.any(it => not Run { runner: far_away }.scene(street).is_solid(it))

  // By then no lamp is left to help.
  day = Run { runner: far_away, tick: 90 * dawn.second }.scene(street)
  expect street.lamps.all(lamp => lamp.shines(day.tick) == black)
  expect street.surfaces.all(it => day.is_solid(it) and day.color_of(it) == it.paint)
}

test "lamps go out both before and after daybreak, and all of them in the end" (number: Number) {
  lamps = street_for(number).lamps
  expect lamps.count(lamp => lamp.out_at < dawn.daybreak) >= 8
  expect lamps.all(lamp => 5 * dawn.second <= lamp.out_at < 90 * dawn.second)
}

expect after(999_999) == 1 and before(1) == 999_999 and after(7) == 8 and before(7) == 6
expect time.Date.of(2027, 1, 9).map(date => number_for(date)) == 270_109
