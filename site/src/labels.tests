import ./rules/samples { sign_with_news }

test "a sign's label has the line that it names, and the age of that wing's news" {
  label = of_sign(sign_with_news(0, vec2(52, 50), counter => 50 - counter), 200)
  expect (label.title, label.detail) == ("Grievances 5", "16 in line 4 s ago")
}
