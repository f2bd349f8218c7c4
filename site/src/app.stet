// The page: it runs the palace, and draws it on each frame.
import browser
import gpu
import graphics
import extra/gestures
import widgets/dialog
import widgets/shortcuts
import widgets/toasts
import widgets/tooltips { Tooltips }
import ./about { About }
import ./controls
import ./echoes
import ./hand
import ./hand/aim
import ./hand/keyboard
import ./hand/pointer
import ./labels { Label, Labels }
import ./ledger { Ledger, Sum, Tides, Waits }
import ./notice { Fullness, Notice }
import ./picture/scene { Sight }
import ./rules/palace { Refusal }
import ./toolbar { Toolbar }
import ./tools
import ./trial_table { TrialTable }
import ./trials
import ./world { World, WouldDiscard }

// Nothing on the page asks to discard a person's paths and signs, unless they've just agreed to it.
claim before controls.ask(request) { not request.discards() or dialog.confirm returned true }

// Figures that changed at every frame couldn't be read.
const ms_between_readings = 200.0

var screen: HTMLCanvasElement? = none
var has_gpu: Bool? = none

// A hidden tab has no frames, so the GPU may be lost and found again between one and the next.
var is_gpu_new = false

var figures: Ledger? = none
var captions: List<Label> = []
var story = ""
var fullness: Fullness? = none

// A browser may take its GPU away, as after a long sleep, and then have none for a while.
task find_gpu {
  loop {
    @has_gpu = await gpu.start()
    if @has_gpu == true {
      @is_gpu_new = true
      await gpu.lost()
      @has_gpu = none
    }

    await sleep(2s)
  }
}

// The palace is all on the CPU, so it outlasts a lost GPU.
task play {
  run while @screen is some(canvas)

  var world = World(1)
  var last_frame = await Window.next_frame(), last_reading = -ms_between_readings
  loop {
    now = await Window.next_frame()
    seconds = (now - last_frame) / 1000.0
    last_frame = now
    if @has_gpu != true { continue }
    if replace(edit @is_gpu_new, false) { world.forget_gpu() }

    graphics.resize_to_display(canvas)
    aim.resize(F64(canvas.client_width), F64(canvas.client_height))
    places = world.palace.places()
    pass_input(edit world)
    world.advance(seconds, controls.pace)
    world.draw(canvas, sight())

    // The notice comes and goes at once, and a sign's words move with it. The figures keep step.
    is_stale =
      world.palace.crowd.is_full != (@fullness is not none) or world.palace.places() != places
    if now - last_reading >= ms_between_readings or is_stale {
      last_reading = now
      (@figures, @captions) = (Ledger(world.palace), labels.in_palace(world.palace))
      @story = world.subject.story(world.palace)
      @fullness = notice.of_crowd(world.palace.crowd)
    }
  }
}

// A dialog hides the outline, and keeps Escape for itself.
task cancel_press_under_dialog {
  run while trials.shows_table or controls.shows_help or controls.offer_to_discard.running

  pointer.cancel_press()
}

fn pass_input(edit world: World) {
  for request in controls.take_requests() {
    sequel = world.grant(request, trials.results) catch e {
      match e {
        Refusal(refusal) => toasts.show(tools.explain(refusal))
        WouldDiscard(held_up) => controls.offer_to_discard(held_up.opening)
      }

      continue
    }

    match sequel {
      :nothing => {}
      :run_trial(design) => trials.run(design)
      :close_table => trials.close_table()
    }
  }

  controls.show_settings(world.palace.settings)
  hand.see_signs(world.palace.signs)
}

fn sight() -> Sight {
  Sight { camera: aim.viewpoint.camera(), cursor: hand.cursor(), hides_crowd: controls.hides_crowd }
}

view Page() {
  var keys = shortcuts.Listener()

  <main
    class="dark"
    on.mount={echoes.listen(element)}
    on.pointerdown={pointer.cancel_for_other_pointer(event)}
    on.keydown={
      if event.key == "Escape" { pointer.cancel_press() }
      if @keys.press(event, controls.commands) is some(id) and not event.repeat { controls.run(id) }
    }
  >
    <div class="palace">
      <Picture/>
      <Labels labels={@captions} lens={aim.viewpoint}/>
      if @fullness is some(fullness) { <Notice fullness={fullness}/> }
      <KeyboardAids/>
      if @has_gpu == false { <p class="alert">"This page needs WebGPU."</p> }
    </div>
    <header class="title">
      <h1>"Everyone Picks the Short Line"</h1>
      if @figures is some(figures) { <Sum headcount={figures.headcount}/> }
      <p class="story">{@story}</p>
    </header>
    if @figures is some(figures) {
      <aside class="ledger">
        <section><Waits waits={figures.waits}/></section>
        <section><Tides tides={figures.tides}/></section>
      </aside>
    }
    <Toolbar/>
    if controls.shows_help { <About/> }
    if trials.shows_table { <TrialTable/> }
    <dialog.ConfirmDialog/>
    <toasts.ToastList/>
    <Tooltips/>
  </main>
}

view Picture() {
  <canvas
    role="img"
    aria-label="A palace seen from above, with seven wings of petition counters round a marble court."
    class="tool-{hand.tool.name}"
    tabindex="0"
    on.keydown={keyboard.press_key(event, hand.tool)}
    on.blur={keyboard.lose_focus()}
    on.mount={@screen = element}
    on.pointerdown={pointer.go_down(event, hand.tool)}
    on.pointermove={
      keyboard.stop_towing()
      pointer.move(event, hand.tool)
    }
    on.pointerup={pointer.go_up(event, hand.tool)}
    on.pointercancel={pointer.forget(event)}
    on.pointerleave={aim.leave()}
    on.wheel.prevent={aim.move_lens(gestures.wheel(event, always_zooms: true))}
    on.contextmenu={event.prevent_default()}
  ></canvas>
}

// These only show while the picture has the keyboard's focus.
view KeyboardAids() {
  (x, y) = aim.cross

  <div class="keyboard-aids">
    <span class="cross" style.left="{x}px" style.top="{y}px"></span>
    <p>"Arrows aim, Enter taps, and Shift with an arrow drags."</p>
  </div>
}
