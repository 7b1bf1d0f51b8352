// Which streamers are tied, and which laps each one threads through.
import ./cast { Person, Subject }
import ./laps { Lap }

// The laps that a subject's streamer is knotted in, from its latest self to its first.
pub fn thread(subject: Subject) -> List<Lap> {
  claim result.first() == subject.latest() and result.last() == subject.beginning()
  claim every i in 1..result.size { result[i] == result[i - 1] + 1 }

  // It misses none of the subject's selves, and is never tied to thin air.
  claim every lap: Lap { result.has(lap) == subject.is_at(lap) }

  var laps = List<Lap>()
  for lap in subject.latest()..=subject.beginning() { laps.push(lap) }
  laps
}

// Any more than this, and it's hard to tell which streamer is whose.
const most_tied = 3

// The subjects that have streamers. The last is the one whose story is being told.
pub type Tied { pub readonly subjects: List<Subject> }
  claim @subjects.size <= most_tied
  claim every later in 0..@subjects.size {
    every earlier in 0..later { @subjects[earlier] != @subjects[later] }
  }

pub fn Tied.new() -> Tied { Tied { subjects: [] } }

// Nothing has changed places, so the first is still the one that was chosen longest ago.
spec fn keeps_order(now: [Subject], before: [Subject]) -> Bool {
  every later in 0..now.size {
    every earlier in 0..later {
      every i in 0..before.size {
        every j in 0..i { before[i] != now[earlier] or before[j] != now[later] }
      }
    }
  }
}

// If there are too many already, the oldest comes undone.
pub fn Tied.tie(edit self, subject: Subject) {
  claim @subjects.last() == subject
  claim every other in @subjects { other == subject or (old @subjects).has(other) }
  claim every i, other in old @subjects {
    @subjects.has(other) or (i == 0 and old @subjects.size == 3 and not old @subjects.has(subject))
  }

  claim keeps_order(@subjects[..@subjects.size - 1], old @subjects)

  @untie(subject)
  if @subjects.size == most_tied { @subjects.remove(0) }
  @subjects.push(subject)
}

pub fn Tied.untie(edit self, subject: Subject) {
  claim not @subjects.has(subject)
  claim every other in old @subjects { other == subject or @subjects.has(other) }
  claim every other in @subjects { (old @subjects).has(other) }
  claim keeps_order(@subjects, old @subjects)

  if @subjects.find(subject) is some(at) { @subjects.remove(at) }
}

expect thread(:person(:otto)) == [0, 1, 2, 3, 4, 5, 6]
expect thread(:person(:bruno)) == [4, 5, 6, 7]
expect thread(:person(:dot)) == [0]

test "a fourth streamer undoes the one that was chosen longest ago" {
  var tied = Tied()
  for person in [Person.mabel, :otto, :you, :mabel, :sam] { tied.tie(:person(person)) }
  expect tied.subjects == [:person(:you), :person(:mabel), :person(:sam)]
}
