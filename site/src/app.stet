// The page: it steps the foundry 60 times a second, and draws it on each frame.
import browser
import gpu
import graphics
import site
import ./draw/scene
import ./foundry

const config = site.Config { wasm: ["site/src/foundry"] }
const step_seconds = 1.0 / 60.0

var screen: HTMLCanvasElement? = none
var has_gpu: Bool? = none

// A browser may take its GPU away, as after a long sleep, and then have none for a while.
task find_gpu {
  loop {
    @has_gpu = await gpu.start()
    if @has_gpu == true {
      await gpu.lost()
      @has_gpu = none
    }

    await sleep(2s)
  }
}

// Nothing is kept on the GPU between frames, so losing it only pauses the foundry.
task play {
  var bench = foundry.open(:dumbbell)
  bench.pour(1)
  var last_frame = await Window.next_frame(), unspent = step_seconds / 4.0, time = 0.0
  loop {
    now = await Window.next_frame()

    // Steps are all the same length. A hidden tab gets no frames, so the gap is limited.
    seconds = min((now - last_frame) / 1000.0, 4.0 * step_seconds)
    last_frame = now
    canvas = @screen else continue
    if @has_gpu != true { continue }

    time += seconds
    unspent += seconds
    while unspent >= step_seconds {
      bench.step()
      unspent -= step_seconds
    }

    graphics.resize_to_display(canvas, most_pixels: 2_500_000)
    scene.draw(canvas, bench.snapshot(), F32(time))
  }
}

view Page() {
  <main>
    <canvas
      role="img"
      aria-label="A cross section of the mold"
      on.mount={@screen = element}
    ></canvas>
    if @has_gpu == false { <p>"This page needs WebGPU."</p> }
  </main>
}
