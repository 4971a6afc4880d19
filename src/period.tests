fn micros_of(text: Str) -> Int? { parse_date(text)?.micros() }

test micros_of {
  "1970-01-01T00:00:01Z"         => 1_000_000
  "1970-01-01T00:00:01.5Z"       => 1_500_000
  "1970-01-01T00:00:00.000001Z"  => 1
  "1969-12-31T23:59:59Z"         => -1_000_000
  "2028-02-29T00:00:00Z"         => 1_835_395_200_000_000
  "2027-02-29T00:00:00Z"         => none
  "2027-01-08T24:00:00Z"         => none
  "2016-12-31T23:59:60Z"         => none
  "2027-01-08T09:00:00.Z"        => none
  "2027-01-08T09:00:00,5Z"       => none
  "2027-01-08T09:00:00.1234567Z" => none
  "2027-01-08T09:00:00.5+01Z"    => none
  "2027-01-08T09:00:00"          => none
  "2027-01-08T09:00:00+00:00"    => none
  "2027-01-08T09:00:00z"         => none
  "2027-01-08t09:00:00Z"         => none
  "2027-01-08T09:00Z"            => none
  "2027-01-08"                   => none
  "Z"                            => none
}
