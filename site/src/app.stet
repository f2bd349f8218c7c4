// The page: it runs the palace, and draws it on each frame.
import browser
import gpu
import graphics
import ./lens { Lens }
import ./world { World }

var screen: HTMLCanvasElement? = none
var has_gpu: Bool? = none

// A browser may take its GPU away, as after a long sleep, and then have none for a while.
task find_gpu {
  loop {
    @has_gpu = await gpu.start()
    if @has_gpu == true {
      await gpu.lost()
      @has_gpu = none
    }

    await sleep(2s)
  }
}

// The palace is all on the CPU, so it outlasts a lost GPU.
task play {
  run while @screen is some(canvas)

  var world = World(1)
  var last_frame = await Window.next_frame()
  loop {
    now = await Window.next_frame()
    seconds = (now - last_frame) / 1000.0
    last_frame = now
    if @has_gpu != true {
      world.forget_gpu()
      continue
    }

    graphics.resize_to_display(canvas)
    lens = Lens { width: F64(canvas.client_width), height: F64(canvas.client_height) }
    world.advance(seconds)
    world.draw(canvas, lens.camera())
  }
}

view Page() {
  <main>
    <canvas
      role="img"
      aria-label="A palace seen from above, with seven wings of petition counters round a marble court."
      on.mount={@screen = element}
    ></canvas>
    if @has_gpu == false { <p>"This page needs WebGPU."</p> }
  </main>
}
