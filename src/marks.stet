// Decides which shadows are the requested marks, which the pointer has to keep on the plate.
import ./request { Request, Subject }
import ./wall { Offset, Shadow }

pub data Marks {
  kept: List<Offset> = [],
  scene: List<Offset> = [],    // the way that the lines run on, where spare room is best spent
  unlit: List<Subject> = [],   // the sun never shines on the plate then
  grazed: List<Subject> = [],  // named, and so kept, although the sun is always low over the plate
}

// The sun may barely get to `min_angle`, or never. So marks also have to fit while its height over
// the plate is at least this share of the best that it does get to. That goes for the dial as a
// whole, and for each subject that's named.
const best_share = 0.8

// Returns none if the sun doesn't shine on the plate at any of the hours.
pub fn requested(request: Request) -> Marks? {
  hours = request.hour_subjects()
  best = try hours.filter_map(hour => request.course(hour).best_height(request.wall)).max()
  usual_lowest = min(request.min_angle.to_radians().sin(), best_share * best)

  var marks = Marks {}
  for subject in hours + request.date_subjects() {
    own_best = request.course(subject).best_height(request.wall) else {
      marks.unlit.push(subject)
      continue
    }

    is_named = request.names(subject)
    if is_named and own_best < usual_lowest { marks.grazed.push(subject) }
    lowest = if is_named { min(usual_lowest, best_share * own_best) } else { usual_lowest }
    marks.kept.append(shadows(request, subject, lowest).map(shadow => shadow.offset))
    marks.scene.append(shadows(request, subject, lowest / 2.0).map(shadow => shadow.offset))
  }

  marks
}

fn shadows(request: Request, subject: Subject, lowest: F64) -> List<Shadow> {
  request.course(subject).follow(request.wall, shadow => shadow.above_plate >= lowest).join([])
}
