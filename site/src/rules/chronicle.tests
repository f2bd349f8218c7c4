fn pass_seconds(edit chronicle: Chronicle, count: Int) {
  for k in 0..count { chronicle.end_second([0, 0, k, 0, 0, 0, 0]) }
}

test "a habit's wait is averaged over its visitors, and not over the seconds" {
  var chronicle = Chronicle()
  chronicle.note_service(:trust, 100)
  chronicle.note_service(:trust, 200)
  chronicle.note_service(:follow, 7)
  pass_seconds(edit chronicle, 1)
  chronicle.note_service(:trust, 600)
  pass_seconds(edit chronicle, 1)
  expect Habit.all.map(habit => chronicle.average_wait(habit)) == [some(300.0), none, some(7.0)]

  pass_seconds(edit chronicle, seconds_averaged - 1)
  expect Habit.all.map(habit => chronicle.average_wait(habit)) == [some(600.0), none, none]
}

test "only the latest seconds are kept" {
  var chronicle = Chronicle()
  pass_seconds(edit chronicle, seconds_kept + 5)
  waiting = chronicle.waiting_in(2)
  expect waiting.size == seconds_kept and waiting[0] == 5 and waiting.last() == seconds_kept + 4
}
