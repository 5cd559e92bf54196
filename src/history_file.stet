// The form of history.json.
import json { Json }
import ./history { Dealt, PastDraw }
import ./picks { Pick }
import ./roster { Student }

// `followed` has every draw that this one follows, directly or not.
data Saved { draw: PastDraw, followed: List<PastDraw> }

Saved is Json { is_saved = true }

fn dealt_to(student: Student, pick: Pick) -> Dealt {
  Dealt {
    student: student.name,
    museum: pick.work.museum,
    id: pick.work.id,
    artist: pick.work.artist,
    title: pick.work.title,
    image_hash: pick.image_hash,
  }
}

pub fn entry(seed: u64, students: [Student], hands: [List<Pick>]) -> PastDraw {
  var works = List<Dealt>()
  for seat, hand in hands {
    for pick in hand { works.push(dealt_to(students[seat], pick)) }
  }

  PastDraw { seed, works }
}

pub fn encode(draw: PastDraw) -> Text { json.encode(Saved { draw, followed: [] }) }
