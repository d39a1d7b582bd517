import ../rules/dawn
import ../streets/plan { street_for }

test "the lamplighter gets home before daybreak" {
  number = each(1..=4)
  track = find_way(street_for(number), none) else panic("no way was found")
  expect track.ticks() < dawn.daybreak
}
