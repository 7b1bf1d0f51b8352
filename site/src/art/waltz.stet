// "Mind the Cake", as it's played at each party. The band thins out as you go back, until there's
// only someone humming in a meadow.
import ../history/cast { Person, Subject }
import ../history/laps { Lap }
import ./parts { Pose, part_of }

pub type Voice = humming | fiddle | chords | drum

// `pitch` is a MIDI number, and the times are in beats, of which a bar has three.
pub data Note { voice: Voice, pitch: Int, start: F64, length: F64 }

// Each note of the tune has a pitch and a number of beats. A chord's first pitch is its bass.
data Bar { tune: List<(Int, F64)>, chord: List<Int> }

const score = [
  Bar { tune: [(67, 1), (72, 1), (76, 1)], chord: [48, 60, 64] },
  Bar { tune: [(79, 2), (76, 1)], chord: [43, 60, 64] },
  Bar { tune: [(77, 1.5), (76, 0.5), (74, 1)], chord: [50, 62, 65] },
  Bar { tune: [(71, 2), (67, 1)], chord: [43, 59, 65] },
  Bar { tune: [(69, 1), (72, 1), (77, 1)], chord: [41, 57, 60] },
  Bar { tune: [(76, 1.5), (74, 0.5), (72, 1)], chord: [48, 55, 64] },
  Bar { tune: [(74, 1), (67, 1), (71, 1)], chord: [43, 59, 65] },
  Bar { tune: [(72, 3)], chord: [48, 60, 64] },
]

pub fn notes(bar_number: Size, lap: Lap) -> List<Note> {
  bar = score[bar_number % score.size]
  lead = if Subject.thing(:fiddle).is_at(lap) { Voice.fiddle } else { :humming }
  var played = List<Note>(), start = 0.0
  for (pitch, length) in bar.tune {
    played.push(Note { voice: lead, pitch, start, length })
    start += length
  }

  for beat in [0.0, 1.0, 2.0] {
    if anyone_plays(:drum, lap) {
      played.push(Note { voice: :drum, pitch: 45, start: beat, length: 0.2 })
    }

    if not anyone_plays(:waltz, lap) { continue }
    pitches = if beat == 0 { bar.chord[..1] } else { bar.chord[1..] }
    for pitch in pitches {
      played.push(Note { voice: :chords, pitch, start: beat, length: 0.8 })
    }
  }

  played
}

fn anyone_plays(pose: Pose, lap: Lap) -> Bool {
  Person.all.any(person => part_of(person, lap) is some(:at(_, _, _, theirs)) and theirs == pose)
}

expect score.all(bar => bar.tune.sum(((_, beats)) => (beats * 2).to_int_clamped()) == 6)
expect notes(7, 8) == [Note { voice: :humming, pitch: 72, start: 0, length: 3 }]
expect notes(7, 7).map(note => note.voice) == [:fiddle]
expect notes(7, 0).size == 9
