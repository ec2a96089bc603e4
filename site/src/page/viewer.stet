// The picture of the mold, which is drawn on each frame and takes the pointer's strokes.
import browser
import gpu
import graphics
import shading { Vec2, vec2 }
import ../draw/scene { Hand, Viewing }
import ../draw/section
import ../foundry
import ./bench
import ./readout

var screen: HTMLCanvasElement? = none
var has_gpu: Bool? = none

// Only one finger draws at a time.
var drawing_pointer: Int? = none

// A browser may take its GPU away, as after a long sleep, and then have none for a while.
task find_gpu {
  loop {
    @has_gpu = await gpu.start()
    if @has_gpu == true {
      await gpu.lost()
      @has_gpu = none
    }

    await sleep(2s)
  }
}

// Nothing is kept on the GPU between frames, so losing it only pauses the foundry.
task play {
  var shop = foundry.open(bench.first_pattern)
  var last_frame = await Window.next_frame(), time = 0.0, lamp_center = section.size / 2
  loop {
    now = await Window.next_frame()

    // A hidden tab gets no frames, so the gap is limited.
    seconds = min((now - last_frame) / 1000.0, 0.25)
    last_frame = now
    canvas = @screen else continue
    if @has_gpu != true { continue }

    time += seconds
    bench.advance(edit shop, seconds)
    graphics.resize_to_display(canvas, most_pixels: 2_500_000)
    lamp_center = lamp_center.mix(bench.pointer else lamp_center, F32(min(seconds * 6.0, 1.0)))
    hand = bench.pointer.map(at => Hand { at, brush: bench.brush })
    viewing = Viewing { time: F32(time), lamp_center, shows_order: bench.shows_order, hand }
    scene.draw(canvas, shop.snapshot(), viewing)
  }
}

fn in_cells(event: PointerEvent) -> Vec2 {
  vec2(F32(event.x / max(event.width, 1.0)), F32(event.y / max(event.height, 1.0))) * section.size
}

fn press(event: PointerEvent) {
  if event.button != 0 { return }
  @drawing_pointer = event.id
  bench.press(in_cells(event))
}

fn follow(event: PointerEvent) {
  if @drawing_pointer is none { bench.hover(in_cells(event)) }
  if @drawing_pointer == event.id { bench.drag(in_cells(event)) }
}

fn release(event: PointerEvent) {
  if @drawing_pointer != event.id { return }
  @drawing_pointer = none
  bench.release()
}

pub view Viewer() {
  <div class="viewer">
    <canvas
      role="img"
      aria-label="A cross section of the mold. Drag on it to use the chosen tool."
      on.mount={@screen = element}
      on.pointerdown={press(event)}
      on.pointermove={follow(event)}
      on.pointerup={release(event)}
      on.pointercancel={release(event)}
      on.pointerleave={bench.leave()}
    ></canvas>
    <readout.Marks/>
    if @has_gpu == false { <p class="no-gpu">"This page needs WebGPU."</p> }
  </div>
}
