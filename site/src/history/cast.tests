test "you are seventy tonight, and a baby seven laps back" {
  you = Subject.person(:you)
  expect you.age(0) == 70 and you.age(7) == 0
  expect you.beginning() == 7 and you.latest() == 0
}

test "someone who was born or died between parties is only at those in their lifetime" {
  expect Subject.person(:clem).beginning() == 5
  expect Subject.person(:wilf).latest() == 3
}

test "six people came to the party of 1957" {
  people = present_at(7).filter(subject => subject is :person(_))
  expect people.map(subject => subject.title()).join(" ") == "You Ida Wilf Bruno Mabel Zofia"
}
