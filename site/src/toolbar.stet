// The bar along the bottom of the page.
import icons { Icon }
import ./controls
import ./hand
import ./tools { Tool }
import ./trial_table { RunButton }
import ./trials

pub view Toolbar() {
  <footer class="toolbar">
    <p class="hint">
      <span>{tools.hint(hand.tool)}</span>
      if hand.tool.teaches() is some(habit) {
        <button class="link habit-{habit.name}" on.click={controls.ask(:teach_everyone(habit))}>
          "Teach everyone"
        </button>
      }
    </p>
    <Tools/>
    <Sliders/>
    <TrialButtons/>
    <Buttons/>
  </footer>
}

view Tools() {
  <div class="tools" role="group" aria-label="Tools">
    for tool in Tool.all {
      <button
        class="ghost habit-{tool.name}"
        aria-pressed={hand.tool == tool}
        on.click={hand.pick_up(tool)}
      >
        <Icon name={tools.icon(tool)}/>
        {tool.label}
      </button>
    }
  </div>
}

view Sliders() {
  <div class="sliders">
    <label>
      <span>"Dove speed" <b aria-hidden="true">{controls.settings.dove_speed}</b></span>
      <input
        type="range"
        min="1"
        max="30"
        value={controls.settings.dove_speed}
        on.input={controls.set_dove_speed(value)}
      />
    </label>
    <label>
      <span>"Arrivals" <b aria-hidden="true">{controls.settings.arrivals}</b></span>
      <input
        type="range"
        min="0"
        max="70"
        value={controls.settings.arrivals}
        on.input={controls.set_arrivals(value)}
      />
    </label>
  </div>
}

view TrialButtons() {
  <div class="tools">
    <RunButton/>
    <IconButton label="Trials" icon={icons.table} on.click={trials.open_table()}/>
  </div>
}

view Buttons() {
  <div class="tools">
    <IconButton
      label="Pause"
      icon={icons.pause}
      aria-pressed={controls.is_paused}
      on.click={controls.run(:pause)}
    />
    <IconButton
      label="Fast forward"
      icon={icons.fast_forward}
      aria-pressed={controls.is_fast}
      on.click={controls.run(:hurry)}
    />
    <IconButton
      label="Read the carpets"
      icon={icons.footprints}
      aria-pressed={controls.hides_crowd}
      on.click={controls.run(:hide_crowd)}
    />
    <IconButton
      label="Mend the carpets"
      icon={icons.sparkles}
      on.click={controls.ask(:clear_wear)}
    />
    <IconButton label="Start over" icon={icons.rotate_ccw} on.click={controls.reopen(:start_over)}/>
    <IconButton label="About" icon={icons.info} on.click={controls.run(:help)}/>
  </div>
}

view IconButton(label: Str, icon: icons.Drawing, ...button) {
  <button class="ghost icon" aria-label={label} data-tip={label} ...><Icon name={icon}/></button>
}
