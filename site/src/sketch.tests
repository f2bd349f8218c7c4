import shading { vec2 }
import test_tabs { css }
import ./rules/carpets { Carpets }
import ./testing/buttons { run_trial }
import ./testing/input { tap }
import ./testing/opening { open_paused }

test "a sketch has each carpet and each sign in its place" {
  var carpets = Carpets.bare()
  carpets.lay(vec2(30, 30), vec2(34, 30))
  sketch = Sketch(Layout(carpets, [vec2(70, 40.5), vec2(25, 22)]))
  expect sketch.signs == "M25.0 22.0h0M70.0 40.5h0"
  for run in ["M29 28h6v1h-6z", "M28 29h8v1h-8z", "M28 30h8v1h-8z", "M29 31h6v1h-6z"] {
    expect sketch.carpets.contains(run)
  }

  // The lanes have carpets too, but nothing else in the court does.
  bare = Sketch(Layout(Carpets.bare(), [vec2(25, 22)]))
  expect sketch.carpets.bytes.count(c => c == 'M') == bare.carpets.bytes.count(c => c == 'M') + 4
}

test "each row's map shows its own design, whatever is done to the palace later" with test_tabs {
  set_time_limit(5m)
  tab = open_paused(arrivals: 1)
  _ = run_trial(tab)
  tab.click("Close")
  for tool in ["Path", "Sign"] {
    tab.click(tool)
    tap(tab, vec2(78, 53))
  }

  _ = run_trial(tab)
  for (row, is_changed) in [(1, false), (2, true)] {
    in_row = ".trials tbody tr:nth-of-type({row})"
    expect tab.attribute(css("{in_row} .sketch-signs"), "d")
      == "M38.0 51.5h0M52.0 51.5h0M66.0 51.5h0" + (if is_changed { "M78.0 53.0h0" } else { "" })
    carpets = tab.attribute(css("{in_row} .sketch-carpets"), "d") else panic("there's no map")
    expect carpets.contains("M76 53h") == is_changed
  }
}
