test "no building or tree is drawn smaller than it was ten years before" (subject: Subject) {
  if subject is not (:building(_) | :thing(:tree | :orchard)) { return }

  // A timber frame has a flagpole that the finished building doesn't, so that lap is left out.
  first = subject.beginning() - (if subject is :building(_) { 1 } else { 0 })
  for lap in 1..=first {
    expect drawn_size(subject, lap - 1) >= drawn_size(subject, lap)
  }
}

fn drawn_size(subject: Subject, lap: Lap) -> F64 {
  piece = piece_of(subject, lap, 0)
  piece.reach * piece.stance.scale
}

test "a child is drawn smaller than the grown-up that they become" {
  expect people.person(:bea, 2, 0).reach < people.person(:bea, 1, 0).reach * 0.85
}

test "each lap draws everything that was there once, and nothing else" {
  for lap, scenery in all_scenery() {
    drawn = (scenery.ground + scenery.standing + scenery.posed).filter_map(piece => piece.subject)
    for subject in cast.subjects {
      expect drawn.count(other => other == subject) == (if subject.is_at(lap) { 1 } else { 0 })
    }
  }
}

test "your hair is brown at thirty and not at seventy, and you start out too young for trousers" {
  expect has_color(:person(:you), 4, "#7a3f26") and not has_color(:person(:you), 0, "#7a3f26")
  expect has_color(:person(:you), 6, "#44488f") and not has_color(:person(:you), 7, "#44488f")
}

test "Otto has a suitcase on the night that he comes, and not ten years later" {
  expect has_color(:person(:otto), 6, "#b5673c") and not has_color(:person(:otto), 5, "#b5673c")
}

fn has_color(subject: Subject, lap: Lap, color: Str) -> Bool {
  piece_of(subject, lap, 0).shapes.value.any(shape => shape.color == color)
}
