// The picture of the mold, which is drawn on each frame and takes strokes from a pointer or keys.
import browser
import gpu
import graphics
import shading { Vec2, vec2 }
import ../draw/scene { Hand, Viewing }
import ../draw/section
import ../foundry
import ./bench
import ./readout

var screen: HTMLCanvasElement? = none
var has_gpu: Bool? = none

// Only one finger draws at a time, or else the keys do.
type Drawer = pointer(id: Int) | keys
var drawer: Drawer? = none

// Where the brush was last held, which is where the arrow keys move it from.
var brush_point = section.size / 2

// A browser may take its GPU away, as after a long sleep, and then have none for a while.
task find_gpu {
  loop {
    @has_gpu = await gpu.start()
    if @has_gpu == true {
      await gpu.lost()
      @has_gpu = none
    }

    await sleep(2s)
  }
}

// Nothing is kept on the GPU between frames, so losing it only pauses the foundry.
task play {
  var shop = foundry.open(bench.first_pattern)
  var last_frame = await Window.next_frame(), time = 0.0, lamp_center = section.size / 2
  loop {
    frame = await race(() => some(await Window.next_frame()), () => await next_order())

    // Orders don't wait for a frame or a GPU, or a stroke could be lost before it was saved.
    bench.carry_out_orders(edit shop)
    now = frame else continue

    // A hidden tab gets no frames, so the gap is limited.
    seconds = min((now - last_frame) / 1000.0, 0.25)
    last_frame = now
    canvas = @screen else continue
    if @has_gpu != true { continue }

    time += seconds
    if not bench.advance(edit shop, seconds) { continue }
    graphics.resize_to_display(canvas, most_pixels: 2_500_000)
    lamp_center = lamp_center.mix(bench.pointer else lamp_center, F32(min(seconds * 6.0, 1.0)))
    hand = bench.pointer.map(at => Hand { at, brush: bench.brush })
    viewing = Viewing { time: F32(time), lamp_center, shows_order: bench.shows_order, hand }
    scene.draw(canvas, shop.snapshot(), viewing)
  }
}

fn next_order() -> F64? {
  await until bench.has_orders
  none
}

fn in_cells(event: PointerEvent) -> Vec2 {
  vec2(F32(event.x / max(event.width, 1.0)), F32(event.y / max(event.height, 1.0))) * section.size
}

fn press(event: PointerEvent) {
  if event.button != 0 { return }
  lower(:pointer(event.id), in_cells(event))
}

fn press_key(event: KeyEvent) {
  if event.ctrl or event.alt or event.meta { return }
  if event.key == " " {
    if not event.repeat { lower(:keys, on_mold(@brush_point)) }
  } else {
    way = arrow(event.key) else return
    stride: F32 = if event.shift { 10 } else { 2 }
    move(:keys, on_mold(@brush_point + way * stride))
  }

  event.prevent_default()
}

table arrow(key: Str) -> Vec2? {
  "ArrowLeft"  => vec2(-1, 0)
  "ArrowRight" => vec2(1, 0)
  "ArrowUp"    => vec2(0, -1)
  "ArrowDown"  => vec2(0, 1)
  else         => none
}

fn on_mold(point: Vec2) -> Vec2 { point.max(Vec2.zero()).min(section.size) }

fn lower(who: Drawer, point: Vec2) {
  (@drawer, @brush_point) = (who, point)
  bench.press(point)
}

fn move(who: Drawer, point: Vec2) {
  if @drawer is some(other) and other != who { return }
  @brush_point = point
  if @drawer is none { bench.hover(point) } else { bench.drag(point) }
}

fn lift(who: Drawer) {
  if @drawer != who { return }
  @drawer = none
  bench.release()
}

pub view Viewer() {
  <div class="viewer">
    <canvas
      role="application"
      tabindex="0"
      aria-describedby="key-hint"
      aria-label="A cross section of the mold. Drag on it to use the chosen tool."
      on.mount={@screen = element}
      on.pointerdown={press(event)}
      on.pointermove={move(:pointer(event.id), in_cells(event))}
      on.pointerup={lift(:pointer(event.id))}
      on.pointercancel={lift(:pointer(event.id))}
      on.pointerleave={bench.leave()}
      on.keydown={press_key(event)}
      on.keyup={if event.key == " " { lift(:keys) }}
      on.blur={
        lift(:keys)
        bench.leave()
      }
    ></canvas>
    <p id="key-hint" class="key-hint">
      "Arrows move the brush, faster with Shift. Hold Space to draw."
    </p>
    <readout.Labels/>
    if @has_gpu == false { <p class="no-gpu">"This page needs WebGPU."</p> }
  </div>
}
