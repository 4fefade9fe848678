// Words what the gardener should know about her dial, or why there's none.
import ./dial { Dial }
import ./marks { Marks, is_lost_to_shade }
import ./numbering { Numbering }
import ./numerals { Numeral }
import ./request { Request, Subject, asks_for }
import ./sun { Longitude, UtcOffset, west_of_zone }
import ./svg

// The smallest font size that's easy to read, in millimetres.
const readable_size = 3.0

// A place that's more degrees than this from its zone's meridian is likely a slip. Decimals that
// are exactly 60 apart can come out a rounding more.
const farthest_from_zone = 60.0 + 1e-12

// Says why none of the hours has any sun.
pub fn no_sun(request: Request) -> Text {
  if request.hour_subjects().any(hour => is_lost_to_shade(request, hour)) {
    "the plate is in shade at every whole hour that was asked for"
  } else {
    "the sun never shines on this plate at a whole hour that was asked for"
  }
}

pub fn no_room(request: Request) -> Text {
  hours = if request.hours is none { "" } else { "fewer --hours, " }
  "even a pointer of {request.sizes.shortest} mm leaves no room for both the marks and its own base. "
    + "Try a larger plate, fewer marks, {hours}a higher --min-angle or a lower --min-pointer"
}

pub fn on_marks(request: Request, marks: Marks) -> List<Text> {
  remark("left off, since it's always in shade", marks.shaded, request.numbering)
    + remark(
      "left off, since the sun isn't on the plate then",
      marks.unlit.filter(each => request.names(each) and not marks.shaded.has(each)),
      request.numbering,
    )
    + remark(
      "kept, but the sun only grazes the plate then, which takes a short pointer",
      marks.grazed,
      request.numbering,
    )
}

pub fn on_dial(request: Request, marks: Marks, dial: Dial) -> List<Text> {
  // It names just the hours and dates that were asked for, and have some sun, but aren't drawn.
  claim any remark(_, named, _) returned said {
    result == said and every subject: Subject {
      named.has(subject)
        == (asks_for(request, subject) and not marks.unlit.has(subject) and not dial.shows(subject))
    }
  }

  subjects = request.hour_subjects() + request.date_subjects()
  remark(
    "sunlit, but the shadow misses the plate unless --min-angle is lower",
    subjects.filter(each => not dial.shows(each) and not marks.unlit.has(each)),
    request.numbering,
  )
}

pub fn on_zone(longitude: Longitude, utc_offset: UtcOffset) -> List<Text> {
  var warnings = List<Text>()
  quarters = 4.0 * utc_offset
  if quarters != quarters.round() {
    warnings.push("--utc-offset isn't a whole number of quarter hours: write 5:45 as 5.75")
  }

  if west_of_zone(longitude, utc_offset).abs() > farthest_from_zone {
    warnings.push("--longitude is over 4 hours from --utc-offset: check their signs")
  }

  warnings
}

pub fn on_numerals(numerals: [Numeral]) -> List<Text> {
  if numerals.all(numeral => svg.as_written(numeral.size) >= readable_size) { return [] }
  ["the numerals are under {readable_size} mm, and will be hard to read"]
}

fn remark(words: Str, subjects: [Subject], numbering: Numbering) -> List<Text> {
  if subjects.is_empty() { return [] }

  // The hours go by their numbers, and the dates keep their order after them.
  in_order =
    subjects.sorted_by(each => if each is :hour(hour) { numbering.number(hour) } else { 24 })
  titles = in_order.map(subject => subject.title(numbering)).join(", ")
  ["{words}: {titles}"]
}
