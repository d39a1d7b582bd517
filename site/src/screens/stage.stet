// The canvas, and the loop that keeps the game moving.
import browser
import ../picture/camera { Camera }
import ../picture/figure
import ../picture/ghosts { Ghost }
import ../picture/ink { Pen }
import ../picture/picture
import ../play/address
import ../play/game
import ../play/preferences
import ../play/rivals
import ../play/timing { Pacer }
import ../rules/route { Track }

// More pixels than this cost frames, and the picture looks no better for them.
const most_pixels = 3_000_000.0

pub view Stage() {
  <canvas role="img" aria-label="The street" on.mount={await animate(element)}></canvas>
}

fn animate(canvas: HTMLCanvasElement) {
  pen = canvas.get_context("2d") else return
  paint(canvas, pen)
  var pacer = Pacer(await Window.next_frame())
  loop {
    now = await Window.next_frame()
    for _ in 0..pacer.ticks_until(now) { game.tick() }
    paint(canvas, pen)
  }
}

fn paint(canvas: HTMLCanvasElement, pen: Pen) {
  (width, height) = pixel_size()
  if (canvas.width, canvas.height) != (width, height) {
    canvas.width = width
    canvas.height = height
  }

  camera = Camera.on(game.focus, width, height)
  has_jar = not game.is_showing_lamplighter
  picture.draw_street(pen, camera, address.street, game.run, has_jar)
  if rivals.lamplighter is some(track) { paint_ghost(pen, camera, :lamplighter, track) }
  if rivals.best is some(track) { paint_ghost(pen, camera, :best, track) }
  outfit = if game.is_showing_lamplighter {
    picture.lamplighters_outfit
  } else {
    picture.her_outfit
  }

  figure.draw(pen, game.run.runner, outfit, game.run.tick)
  if has_jar { figure.draw_jar(pen, game.run.runner, game.run.jar.light()) }
}

fn paint_ghost(pen: Pen, camera: Camera, ghost: Ghost, track: Track) {
  // When the lamplighter is the one who's running, she needs no ghost of herself.
  is_running = ghost == :lamplighter and game.is_showing_lamplighter
  if preferences.shows_ghosts or is_running { ghosts.draw_trail(pen, camera, ghost, track) }
  if preferences.shows_ghosts and not is_running { ghosts.draw(pen, ghost, track, game.run.tick) }
}

fn pixel_size() -> (Int, Int) {
  (across, down) = Window.size()
  (width, height) = (F64(max(across, 1)), F64(max(down, 1)))
  ratio = min(window.device_pixel_ratio, (most_pixels / (width * height)).sqrt())
  ((width * ratio).to_int_clamped(1, 8000), (height * ratio).to_int_clamped(1, 8000))
}
