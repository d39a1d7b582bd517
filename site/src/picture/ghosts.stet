import browser
import ./camera { Camera }
import ./figure { Outfit }
import ./ink { Pen }
import ../rules/route { Track }

pub table Ghost | label: Str    | tint: Literal {
  best          | "your best"   | "#a8e6ff"
  lamplighter   | "lamplighter" | "#ffd76a"
}

// There's a dot for each of these ticks, so they bunch up where a ghost slows down.
const ticks_per_dot = 4

pub fn draw_trail(pen: Pen, camera: Camera, ghost: Ghost, track: Track) {
  pen.global_alpha = 0.55
  pen.fill_style = ghost.tint
  pen.begin_path()
  for tick in 0..track.ticks() by ticks_per_dot {
    pose = track.poses[tick]
    if not camera.sees(pose.body.left, pose.body.right) { continue }
    pen.round_rect(pose.x() - 45, pose.body.bottom + 650, 90, 90, 45)
  }

  pen.fill()
  pen.global_alpha = 1
}

pub fn draw(pen: Pen, ghost: Ghost, track: Track, tick: Int) {
  pose = track.pose_at(tick)
  pen.global_alpha = 0.5
  figure.draw(pen, pose, Outfit { coat: ghost.tint, skin: ghost.tint, scarf: ghost.tint }, tick)
  pen.global_alpha = 0.9
  pen.fill_style = ghost.tint

  // The labels are at two heights, since both ghosts start from the same spot.
  ink.write(pen, ghost.label, pose.x(), pose.body.top + 300 + 340 * Int(ghost), 290)
  pen.global_alpha = 1
}
