test verdict {
  500, 500, 500  => "met"
  500, 300, 400  => "met"
  500, none, 499 => "open"
  500, none, 500 => "missed"
  500, 501, 900  => "missed"
}
