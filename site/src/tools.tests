import ./rules/plan

test "each brush teaches the habit that it's named for" {
  for (tool, habit) in [(Tool.trust, Habit.trust), (:compare, :compare), (:follow, :follow)] {
    var palace = Palace(1)
    Stroke { tool, from: plan.porch(0), to: plan.porch(2) }.apply(edit palace)
    expect palace.lessons == [habit, habit, habit] and tool.teaches == habit
  }
}
