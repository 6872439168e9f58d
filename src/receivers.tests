import ./helpers { grouped, two_receivers }

// A character for each moment: M or B for the receiver, . between fixes and x for no fix.
fn chosen(main: Str, backup: Str) -> Text {
  choose(grouped(two_receivers(main, backup)).snapshots, 10)
    .map(choice => match choice {
      :fix(:main, _) => "M"
      :fix(:backup, _) => "B"
      :between_fixes => "."
      :no_fix => "x"
    })
    .join("")
}

test "the backup stands in for as long as the main has no fix" {
  expect chosen("FFxxFF", "FFFFFF") == "MMBBMM"
  expect chosen("FxxxxF", "FFxxFF") == "MBxxBM"
  expect chosen("FxxxxF", "F F Fx") == "M.B.BM"
  expect chosen("F  xF", "FFFFF") == "MBBBM"
}

test "a slow main receiver keeps the track" {
  expect chosen("F F F", "FFFFF") == "M.M.M"
  expect chosen("F F F", "xxxxx") == "M.M.M"
}

test "the backup covers a silence that would be a gap" {
  expect chosen("F         F", "FFFFFFFFFFF") == "M.........M"
  expect chosen("F          F", "FFFFFFFFFFFF") == "MBBBBBBBBBBM"
  expect chosen("  F", "FFFFF") == "BBMBB"
}
