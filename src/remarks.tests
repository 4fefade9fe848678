import ./plate { Plate }
import ./pointer { Sizes, max_millimetres }
import ./request { Hours }
import ./samples { AnyRequest, dial_for }

// Returns ways to ask for less of what she gave, each with the words that would advise it.
fn concessions(request: Request) -> List<(Text, Request)> {
  var ways: List<(Text, Request)> = [
    ("a larger plate", Request { ..request, plate: Plate { width: 2000, height: 2000 } }),
    ("fewer marks", Request { ..request, anniversaries: [] }),
    ("a higher --min-angle", Request { ..request, min_angle: 89.0 }),
    ("a lower --min-pointer", Request { ..request, sizes: Sizes { ..request.sizes, shortest: 1 } }),
  ]
  if request.hours is some(Hours { first, last }) and (last - first).floor_mod(24) > 1 {
    middle = (first + (last - first).floor_mod(24) / 2) % 24
    for hours in [Hours { first, last: middle }, Hours { first: middle, last }] {
      ways.push(("fewer --hours", Request { ..request, hours }))
    }
  }

  ways
}

test "a refusal names each option that she could ease to get a dial" (drawn: AnyRequest) {
  free = AnyRequest { ..drawn, leeway: none }.request()
  most = dial_for(free)?.pointer.height else return
  request = Request { ..free, sizes: Sizes { shortest: most + 1, tallest: max_millimetres } }
  expect dial_for(request) is none

  advice = no_room(request)
  for (words, eased) in concessions(request) {
    expect advice.contains(words) or dial_for(eased) is none
  }

  expect advice.contains("--hours") == (request.hours is not none)
}

test "no offset in hundredths is rounded over the limit of 60 degrees" {
  for hundredths in -1200..=1400 {
    for away in [-6001, -6000, 6000, 6001] {
      longitude = (15 * hundredths + away + 18_000).floor_mod(36_000) - 18_000
      warnings = on_zone(F64(longitude) / 100.0, F64(hundredths) / 100.0)
      expect warnings.any(each => each.contains("over 4 hours")) == (away.abs() > 6000)
    }
  }
}
