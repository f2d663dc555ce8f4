import ./models/logs

fn problem_in(text: Str) -> Text {
  _ = Table.parse(text) catch bad { return bad.message }
  "none"
}

test problem_in {
  "up_to,wear\n"           => "the table has no rows"
  "up_to,wear\n10,1\n10,2" => "up_to must rise, but 10.00 follows 10.00"
  "up_to,wear\n10,-1"      => "wear: must be zero or more, on line 2"
  "up_to,wear\n10,NaN"     => "wear: must be zero or more, on line 2"
  "up_to,wear\n10,inf"     => "wear: must be zero or more, on line 2"
  "up_to,wear\n10.005,1"   => "up_to: must be a number with at most 2 decimal places, on line 2"
  "up_to,wear\n10,1,5"     => "a row has a different number of cells than the header, on line 2"
  "up_to,wear\n10,"        => "wear: is empty, but must be a number, on line 2"
  "up_to,wear\n0,1"        => "up_to: must be more than zero, on line 2"
  "up_to,wear,a,a \n1,1,," => "none"
  "size,wear\n10,1"        => "up_to: there's no column with this name (no field matches 'size'), on line 1"
}

test "whatever its notes hold, a table is refused or has a band for each line" {
  for first in logs.odd_notes() {
    for second in logs.odd_notes() {
      found = Table.parse("up_to,wear,note\n10,0,{first}\n100,1,{second}\n") catch _ { continue }
      expect found.bands.size == 2
    }
  }
}
