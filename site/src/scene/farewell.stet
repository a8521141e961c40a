// The ending, in which the kit trots off to join two wild fennecs on the dunes.
import browser
import ./fennec { Fennec }
import ./geometry { at, eased }
import ./paint { Pen }
import ./pose

const meeting_place = at(648.0, 232.0)
const walking_seconds = 3.5

pub fn leaving(kit: Fennec, seconds: F64) -> Fennec {
  share = eased(seconds / walking_seconds)
  Fennec {
    ..kit,
    place: kit.place.toward(meeting_place, share),
    pose: if share < 1.0 { pose.trotting } else { pose.proud },
    faces_east: true,
    size: kit.size * (1.0 - 0.4 * share),
  }
}

pub fn draw_wild_fennecs(pen: Pen, seconds: F64, clock: F64) {
  if seconds == 0.0 { return }
  share = eased(seconds / walking_seconds)
  for index, offset in [at(66.0, -3.0), at(150.0, 4.0)] {
    visitor = Fennec {
      place: at(geometry.width, meeting_place.y).toward(meeting_place, share) + offset,
      pose: if share < 1.0 { pose.trotting } else { [pose.listening, pose.sitting][index] },
      west_ear: 130.0,
      east_ear: 130.0,
      faces_east: false,
      size: 0.74,
    }

    visitor.draw(pen, clock + offset.x)
  }
}
