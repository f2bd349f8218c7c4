// What the buttons, the sliders and the keys have asked for.
import widgets/dialog
import widgets/shortcuts { Command }
import ./hand
import ./rules/palace { Settings }
import ./tools { Tool }
import ./world { Opening, Request }

const fast_pace = 4.0

pub var settings = Settings {}
pub var is_paused = false
pub var is_fast = false
pub var hides_crowd = false
pub var shows_help = false

var requests: List<Request> = []

// The palace's seconds for each real one.
pub live pace = if @is_paused { 0.0 } else if @is_fast { fast_pace } else { 1.0 }

pub type Action = pick_up(Tool) | pause | hurry | hide_crowd | help

pub const commands: List<Command<Action>> = Tool.all.map(tool => Command {
  id: Action.pick_up(tool),
  label: tool.label,
  keys: tool.key,
})
  + [
    Command { id: Action.pause, label: "Pause", keys: "p" },
    Command { id: Action.hurry, label: "Fast forward", keys: "f" },
    Command { id: Action.hide_crowd, label: "Read the carpets", keys: "c" },
    Command { id: Action.help, label: "About", keys: "?" },
  ]

pub fn run(action: Action) {
  match action {
    :pick_up(tool) => hand.pick_up(tool)
    :pause => @is_paused = not @is_paused
    :hurry => (@is_fast, @is_paused) = (not @is_fast, false)
    :hide_crowd => @hides_crowd = not @hides_crowd
    :help => @shows_help = not @shows_help
  }
}

// A slider's move waits its turn too, so that a trial gets the values that it had at the press.
pub fn set_arrivals(per_second: Size) {
  @settings.arrivals = per_second
  ask(:set_arrivals(per_second))
}

pub fn set_dove_speed(tiles_per_second: Size) {
  @settings.dove_speed = tiles_per_second
  ask(:set_dove_speed(tiles_per_second))
}

// The sliders go where a design that's brought back has put them.
pub fn show_settings(of_palace: Settings) { @settings = of_palace }

pub fn reopen(opening: Opening) { ask(:reopen(opening, may_discard: false)) }

pub fn ask(request: Request) {
  gather_deeds()
  @requests.push(request)
}

pub fn take_requests() -> List<Request> {
  gather_deeds()
  replace(edit @requests, [])
}

// The hand's deeds wait their turn too, so that "Start over" knows of all before it.
fn gather_deeds() {
  for deed in hand.take_deeds() { @requests.push(:deed(deed)) }
}

pub action offer_to_discard(opening: Opening) {
  skip if running

  (question, accept) = match opening {
    :start_over => ("Start over?", "Start over")
    :bring_back(_) => ("Bring back this design?", "Bring back")
  }

  is_agreed = await dialog.confirm(
    question,
    detail: "Your paths and signs will be lost.",
    accept: accept,
    is_destructive: true,
  )

  if is_agreed { ask(:reopen(opening, may_discard: true)) }
}
