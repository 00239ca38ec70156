import ./helpers { parsed }

// Tray 1 holds troughs.
fn amounts_for(lines: Str) -> Text {
  worklist = parsed("troughs 1, {lines}")
  amounts_to_pour(worklist.transfers).map((trough, amount) => "{trough} {amount}").join(", ")
}

test amounts_for {
  ""                                       => ""
  "2:A1 -> 3:A1 5, 2:A1 -> 1:T1 5"         => ""
  "1:T1 -> 2:A1 65535, 1:T1 -> 2:H1 65535" => "1:T1 131070"
  "2:A1 -> 1:T1 5, 1:T1 -> 2:A1 5"         => ""
  "1:T1 -> 2:A1 5, 2:A1 -> 1:T1 5"         => "1:T1 5"
  "1:T1 -> 2:A1 50, 2:A1 -> 1:T1 30, 1:T1 -> 2:A1 9" => "1:T1 50"
  "1:T1 -> 1:T2 7, 1:T2 -> 1:T1 10"        => "1:T1 7, 1:T2 3"
}
