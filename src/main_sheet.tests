// Runs main, and checks what the sheet has below the face: the two tables, and then "Wall".
import server/scenarios { run_command }
import ./commands { boston, bristol, garden, saved, sydney, under_eaves, usual_plate }
import ./drawings { base_corners, groups, lettering, lettering_after, points }
import ./main { with_tool }

// Boston is 3.94 degrees east of its zone's meridian, and the sun is 14.1 minutes slow on 15
// February.
test "the corrections are for her own longitude and zone" with scenarios {
  with_tool(() => {
    sheet = run_command("{boston} --facing 180 {usual_plate}").stdout
    expect lettering_after(sheet, "15th")[1] == "−2"
    expect sheet.contains("UTC−5.") and sheet.contains("42.36° N, 71.06° W, facing 180°")
  })
}

test "with shade, the sheet has the hours of sun, whatever --hours says" with scenarios {
  arguments: Text = each("{under_eaves}", "{bristol} {usual_plate} --facing 180 --eaves 55")
  with_tool(() => {
    sheet = run_command(arguments).stdout
    expect sheet.count(">Hours of sun<") == 1
    cells = lettering(groups(sheet, "sunshine")[0])
    expect [2, 6, 10].map(month => "{cells[month]} {cells[13 + month]}")
      == ["Feb 9.8", "Jun 0.0", "Oct 10.5"]
  })
}

test "--shade brings the hours of sun, even if it shades nothing" with scenarios {
  with_tool(() => {
    expect run_command("{garden} --shade 0-1=1").stdout.contains("Hours of sun")
    expect not run_command(garden).stdout.contains("Hours of sun")
  })
}

test "the sheet says which wall it's for" with scenarios {
  with_tool(() => {
    sheet = run_command("{sydney} {usual_plate} --facing 20 --tilt -5").stdout
    expect sheet.contains("33.87° S, 151.21° E, facing 20° from true north, leaning 5° forward")
    expect sheet.contains("UTC+10.")
    expect run_command(garden).stdout.contains("leaning 10° back")
  })
}

test "the sheet lists each patch and the eaves under Wall" with scenarios {
  with_tool(() => {
    sheet = run_command("{garden} --shade 350-20=50 --eaves 62.5 --shade 215.25-245=25-40").stdout
    expect lettering_after(sheet, "Wall")[1..] == [
      "Shade from bearing 350° to 20°, from the horizon up to 50°",
      "Shade from bearing 215.25° to 245°, from 25° up to 40°",
      "Eaves overhead, with their edge 62.5° high",
    ]
  })
}

test "the sheet says which way to lay Sydney's level plate" with scenarios {
  with_tool(() => {
    outcome = run_command(
      "{sydney} --facing 0 --tilt 90 --width 180 --height 120 --hours 9-15 --max-pointer 40"
    )
    expect outcome.exit_code == 0
    expect lettering_after(outcome.stdout, "Wall") == [
      "33.87° S, 151.21° E, facing 0° from true north, leaning 90° back",
      "Lay it level, with its top edge toward 180° from true north.",
    ]
  })
}

type TenthsOfTurn = Int where 0 <= it <= 3600

// At noon the shadow points to the nearer pole, in London and in Sydney.
test "a level plate that's laid as the sheet says has its noon line toward the pole" (
  facing: TenthsOfTurn,
  is_south: Bool,
) with scenarios {
  (latitude, pole) = if is_south { (-33.87, 180.0) } else { (51.5, 0.0) }
  with_tool(() => {
    (sheet, _) =
      saved("--latitude {latitude} --facing {F64(facing) / 10.0} --tilt 90 --hours 12-13")
    words =
      lettering_after(sheet, "Wall").last()?.strip_prefix("Lay it level, with its top edge toward ")
    top = words?.strip_suffix("° from true north.")?.to_float() else panic("it doesn't say")
    expect 0.0 <= top < 360.0

    noon = points(groups(sheet, "hour")[0])[1] - base_corners(sheet).0
    bearing = top + noon.x.atan2(-noon.y).to_degrees()
    expect ((bearing - pole + 180.0).floor_mod(360.0) - 180.0).abs() < 0.01
  })
}

test "a level plate's bearing is never written as 360, and comes before the shade" with scenarios {
  (facing, top) = each(("180", "0"), ("179.9999", "0"), ("200.5", "20.5"), ("360", "180"))
  with_tool(() => {
    (sheet, _) = saved("--latitude 51.5 --facing {facing} --tilt 90 --eaves 80")
    expect lettering_after(sheet, "Wall")[1..] == [
      "Lay it level, with its top edge toward {top}° from true north.",
      "Eaves overhead, with their edge 80° high",
    ]
  })
}

test "a plate that's nearly level isn't said to be" with scenarios {
  with_tool(() => {
    (sheet, _) = saved("--latitude 51.5 --facing 180 --tilt 89.9999")
    expect lettering_after(sheet, "Wall").size == 1
  })
}
