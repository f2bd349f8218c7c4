// The page: it runs the palace, and draws it on each frame.
import browser
import gpu
import graphics
import ./lens { Lens }
import ./picture/rugs { Rugs }
import ./picture/scene
import ./rules/palace { Palace }

var screen: HTMLCanvasElement? = none
var has_gpu: Bool? = none

// A browser may take its GPU away, as after a long sleep, and then have none for a while.
task find_gpu {
  loop {
    @has_gpu = await gpu.start()
    if @has_gpu == true {
      await gpu.lost()
      @has_gpu = none
    }

    await sleep(2s)
  }
}

task play {
  run while @has_gpu == true and @screen is some(canvas)

  palace = Palace(1)
  rugs = Rugs(palace.carpets)
  loop {
    _ = await Window.next_frame()
    graphics.resize_to_display(canvas)
    lens = Lens { width: F64(canvas.client_width), height: F64(canvas.client_height) }
    scene.draw(canvas, lens.camera(), palace, rugs)
  }
}

view Page() {
  <main>
    <canvas
      role="img"
      aria-label="A palace seen from above, with seven wings of petition counters round a marble court."
      on.mount={@screen = element}
    ></canvas>
    if @has_gpu == false { <p>"This page needs WebGPU."</p> }
  </main>
}
