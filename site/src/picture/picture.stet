// Draws one frame, from the back to the front.
import browser
import ./camera { Camera }
import ./ink { Pen }
import ./lamps
import ./surfaces
import ../rules/run { Run }
import ../rules/street { Street }

pub fn draw(pen: Pen, camera: Camera, street: Street, run: Run) {
  scene = run.scene(street)
  camera.aim(pen)
  pen.fill_style = "#262050"
  ink.fill(pen, camera.view)
  lamps.draw(pen, camera, scene)
  surfaces.draw(pen, camera, scene)
  pen.fill_style = "white"
  ink.fill(pen, run.runner.body)
}
