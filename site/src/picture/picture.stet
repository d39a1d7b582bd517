// The picture of one frame, from the back to the front.
import browser
import ./camera { Camera }
import ./figure { Outfit }
import ./houses
import ./ink { Pen }
import ./lamps
import ./sky
import ./surfaces
import ./throws
import ../rules/run { Run }
import ../rules/street { Street }

pub const her_outfit = Outfit {
  coat: "#fff8ec",
  skin: "#ffd2b0",
  scarf: "#ff9838",
  outline: "#1b1436",
}

pub const lamplighters_outfit = Outfit {
  coat: "#ffd76a",
  skin: "#fff0c4",
  scarf: "#fff0c4",
  outline: "#1b1436",
}

pub fn draw_street(pen: Pen, camera: Camera, street: Street, run: Run, has_jar: Bool) {
  scene = run.scene(street)
  camera.aim(pen)
  sky.draw(pen, camera, run.tick)
  lamps.draw_posts(pen, camera, street.lamps)
  houses.draw(pen, camera, street, run.tick)
  lamps.draw(pen, camera, scene)
  if has_jar and run.marked_lamp(street) is some(lamp) { lamps.draw_mark(pen, camera, lamp) }
  surfaces.draw(pen, camera, scene)
  throws.draw(pen, scene)
}
