import browser
import ./picture/camera { Camera }
import ./picture/picture
import ./rules/run { Run }
import ./streets/plan

fn animate(canvas: HTMLCanvasElement) {
  pen = canvas.get_context("2d") else return
  (width, height) = Window.size()
  canvas.width = width
  canvas.height = height
  picture.draw(pen, Camera.on(0, width, height), plan.street_for(1), Run {})
}

view Page() {
  <main class="dark">
    <canvas role="img" aria-label="The street" on.mount={animate(element)}></canvas>
  </main>
}
