// Each surface is filled edge to edge with the color that the scene gives it. Trim never goes
// outside its rectangle, so what the player sees is what she hits.
import browser
import ./camera { Camera }
import ./ink { Ink, Pen }
import ../rules/color
import ../rules/rect { Rect }
import ../rules/scene { Scene }
import ../rules/street { Surface }

pub fn draw(pen: Pen, camera: Camera, scene: Scene) {
  for surface in scene.street.surfaces {
    if not camera.sees(surface.rect.left, surface.rect.right) { continue }
    shown = scene.color_of(surface)
    pen.fill_style = Ink.of(shown).css()
    ink.fill(pen, surface.rect)
    is_black = shown == color.black
    if not is_black { trim(pen, surface) }

    // The stitches on a black surface show its paint, so the player can tell what would light it.
    if scene.is_about_to_change(surface) or scene.is_waiting(surface) {
      thread = Ink.of(if is_black { surface.paint } else { color.black })
      stitch(pen, surface.rect, thread.css(), 90, scene.tick * 18)
    } else if is_black {
      stitch(pen, surface.rect, Ink.of(surface.paint).css(alpha: 0.6), 40, 0)
    }
  }
}

fn stitch(pen: Pen, rect: Rect, thread: Str, width: Int, offset: Int) {
  inset = 70
  pen.save()
  pen.stroke_style = thread
  pen.line_width = width
  pen.line_cap = :butt
  pen.set_line_dash([150, 150])
  pen.line_dash_offset = offset
  pen.stroke_rect(
    rect.left + inset,
    rect.bottom + inset,
    rect.right - rect.left - 2 * inset,
    rect.top - rect.bottom - 2 * inset,
  )
  pen.restore()
}

// The trim is a light shading, which never comes near to black.
fn trim(pen: Pen, surface: Surface) {
  rect = surface.rect
  pen.fill_style = ink.night.css(alpha: 0.24)
  match surface.kind {
    :awning => stripes(pen, rect, 800, 400)
    :plank => stripes(pen, rect, 500, 60)
    :roof => stripes(pen, rect, 1000, 60)
    :ledge => stripes(pen, rect, 250, 90)
    :paving => stripes(pen, rect, 2000, 50)
    :shutter => slats(pen, rect, 250, 100)
    :wall => bricks(pen, rect)
  }

  ink.fill(pen, Rect { ..rect, top: rect.bottom + 110 })
  if surface.kind is not :wall | :shutter {
    pen.fill_style = "rgb(255 255 255 / 0.45)"
    ink.fill(pen, Rect { ..rect, bottom: rect.top - 70 })
  }
}

fn stripes(pen: Pen, rect: Rect, spacing: Int, width: Int) {
  for x in rect.left..rect.right by spacing {
    ink.fill(pen, Rect { ..rect, left: x, right: min(x + width, rect.right) })
  }
}

fn slats(pen: Pen, rect: Rect, spacing: Int, height: Int) {
  for y in rect.bottom..rect.top by spacing {
    ink.fill(pen, Rect { ..rect, bottom: y, top: y + height })
  }
}

fn bricks(pen: Pen, rect: Rect) {
  slats(pen, rect, 500, 50)
  for y in rect.bottom..rect.top by 500 {
    joint = rect.left + if y / 500 % 2 == 0 { 300 } else { 650 }
    pen.fill_rect(joint, y + 50, 50, 450)
  }
}
