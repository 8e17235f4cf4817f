fn km_between(one: Str, other: Str) -> Text? {
  (try Location.parse(one)).km_to(try Location.parse(other)).to_fixed(0)
}

test km_between {
  "51.5074,-0.1278", "48.8566, 2.3522" => "344"
  "0,179.5", "0,-179.5"                => "111"
  "12,30", "-12,-150"                  => "20015"
  "10,10", "10,10"                     => "0"
}

test "a location has to be on the map" {
  expect Location.parse(each("", "45", "91,0", "0,181", "nan,0", "1,2,3")) is none
}
