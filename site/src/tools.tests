import shading { vec2 }
import ./rules/plan

fn drag_tool(edit palace: Palace, tool: Tool, from: Vec2, to: Vec2) {
  Deed.stroke(tool.paint else panic("it makes no strokes"), from, to).apply(edit palace)
}

test "each brush teaches the habit that it's named for" {
  for (tool, habit) in [(Tool.trust, Habit.trust), (:compare, :compare), (:follow, :follow)] {
    var palace = Palace(1)
    drag_tool(edit palace, tool, plan.porch(0), plan.porch(2))
    expect palace.lessons == [habit, habit, habit] and tool.teaches() == habit
  }
}

test "a tap takes down the sign in front, and not a newer one that's hidden behind it" {
  var palace = Palace(1)
  for at in [vec2(55, 50.5), vec2(54, 48)] {
    Tool.sign.tap(Spot { at, words: Map() }, at).apply(edit palace)
  }

  expect palace.signs.map(sign => sign.id) == [0, 2, 3]
}

test "a brush on a gate's lantern teaches that gate" {
  var palace = Palace(1)
  lantern = vec2(48.5, 58.4)
  drag_tool(edit palace, :compare, lantern, lantern)
  expect palace.lessons == [:compare, :compare, :follow]
}

test "a ring that covers some of a lantern on each side teaches both gates" {
  var palace = Palace(1)
  between = vec2(59, 57.5)
  drag_tool(edit palace, :compare, between, between)
  expect palace.lessons == [:compare, :compare, :compare]
}
