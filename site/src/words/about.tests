test spirits {
  -3 => "wretched"
  -2 => "low"
  -1 => "low"
  0  => "middling"
  1  => "cheerful"
  2  => "cheerful"
  3  => "radiant"
}
