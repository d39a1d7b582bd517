import browser
import ./camera { Camera }
import ./figure { Outfit }
import ./ink { Pen }
import ./throws
import ../rules/route { Track }

pub table Ghost | label: Str    | tint: Literal {
  best          | "your best"   | "#a8e6ff"
  lamplighter   | "lamplighter" | "#ffd76a"
}

pub fn draw_trail(pen: Pen, camera: Camera, ghost: Ghost, track: Track) {
  pen.global_alpha = 0.4
  pen.stroke_style = ghost.tint
  pen.line_width = 40
  pen.begin_path()
  for stroke in track.strokes {
    var is_drawing = false
    for (x, y) in stroke {
      is_seen = camera.sees(x - 500, x + 500)
      if is_seen and is_drawing { pen.line_to(x, y) } else if is_seen { pen.move_to(x, y) }
      is_drawing = is_seen
    }
  }

  pen.stroke()
  pen.global_alpha = 1
}

pub fn draw(pen: Pen, ghost: Ghost, track: Track, tick: Int) {
  draw_loans(pen, ghost, track, tick)
  pose = track.pose_at(tick)
  pen.global_alpha = 0.5
  figure.draw(pen, pose, Outfit { coat: ghost.tint, skin: ghost.tint, scarf: ghost.tint }, tick)
  pen.global_alpha = 1

  // The labels are at two heights, since both ghosts start from the same spot.
  draw_label(pen, ghost, pose.x(), pose.body.top + 350 + 480 * Int(ghost))
}

// Its plate is dark enough to read it on against anything, but isn't the black of an open surface.
fn draw_label(pen: Pen, ghost: Ghost, x: Int, y: Int) {
  room = 190 * ghost.label.size
  pen.fill_style = "#241c4d"
  pen.begin_path()
  pen.round_rect(x - room / 2 - 160, y - 230, room + 320, 460, 230)
  pen.fill()
  pen.fill_style = ghost.tint
  ink.write(pen, ghost.label, x, y, 340, room: room)
}

// A ghost's night is its own, so the lamps that it borrows and the lights that it throws only get
// marks. A lamp's is beside its dial.
fn draw_loans(pen: Pen, ghost: Ghost, track: Track, tick: Int) {
  for loan in track.loans {
    beam = loan.lamp.beam
    if loan.holds(loan.lamp, tick) {
      draw_mark(pen, ghost, F64(beam.x + 750), F64(beam.top - 550))
    }

    throw = loan.throw else continue
    if throws.place_of(throw, tick) is some((x, y)) { draw_mark(pen, ghost, x, y) }
  }
}

// It's hollow and has corners, so that nobody takes it for a light.
fn draw_mark(pen: Pen, ghost: Ghost, x: F64, y: F64) {
  top = (x, y + 260.0)
  ink.outline(pen, [top, (x + 220.0, y), (x, y - 260.0), (x - 220.0, y), top], ghost.tint, 60)
}
