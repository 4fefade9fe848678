import ./model { AnyWall, garden }
import ./request { Anniversary, Request }
import ./samples { AnyRequest, dial_for, request_for }
import ./sun { MonthDay }

fn words_for(name: Str) -> List<Text> {
  anniversary = Anniversary { date: MonthDay { month: 5, day: 2 }, name }
  dial = dial_for(Request { ..request_for(garden), anniversaries: [anniversary] })
    else panic("there's no dial")
  place(dial, numerals.number(dial)).map(label => label.words)
}

test "each curve on the garden wall has its name" {
  expect words_for("Wedding")
    == ["Wedding (2 May)", "June solstice", "Equinoxes", "December solstice"]
}

test "a name that's too long gives way to its date" {
  expect words_for("very ".repeat(100))[0] == "2 May"
}

test "labels are on the plate, upright, and clear of other lettering" (
  any_wall: AnyWall,
  dates: [MonthDay; 3],
) {
  anniversaries = dates.map(date => Anniversary { date, name: "Party" })
  dial = dial_for(Request { ..request_for(any_wall.wall()), anniversaries }) else return
  hours = numerals.number(dial)
  labels = place(dial, hours)
  for index, Label { line, size, .. } in labels {
    expect line.start.x <= line.end.x
    for step in 0..=100 {
      point = line.start.mix(line.end, F64(step) / 100.0)
      expect size / 2.0 < point.x < 400.0 - size / 2.0 and size / 2.0 < point.y < 300.0 - size / 2.0
      expect hours.all(
        numeral => (numeral.center - point).length() > size / 2.0 + 0.64 * numeral.size
      )
      expect labels[..index].all(other => other.line.distance_to(point) > size)
    }
  }
}

test "a label runs beside the curve that it names" (drawn: AnyRequest) {
  dial = dial_for(drawn.request()) else return
  for label in place(dial, numerals.number(dial)) {
    curve = dial.curves[label.curve]
    expect label.words == curve.subject.title(dial.numbering)
    points = curve.runs.join([]).map(shadow => dial.point(shadow.offset))
    expect points.any(point => label.line.distance_to(point) <= label.size)
  }
}
