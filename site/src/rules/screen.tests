fn limit_44_after(entry: Str) -> Limit? {
  Screen {
    color: :amber,
    name: "",
    layout: :tile,
    width: 400,
    lines: 1,
    type_size: 28,
    limit: 44,
  }.limit_after(entry)
}

test limit_44_after {
  "1"                    => 1
  "2000"                 => 2000
  " 120 "                => 120
  ""                     => none
  " "                    => none
  "0"                    => 44
  "2001"                 => 44
  "-5"                   => 44
  "12.5"                 => 44
  "1 2"                  => 44
  "ten"                  => 44
  "99999999999999999999" => 44
}
