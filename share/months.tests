import ./helpers { moment }

fn month_at(text: Str) -> Text { "{month_of(moment(text))}" }

test month_at {
  "2027-03-01T00:00:00Z"        => "2027-03"
  "2027-12-31T23:59:59.999999Z" => "2027-12"
  "2028-01-01T00:00:00Z"        => "2028-01"
  "2028-01-01T12:59:00+13:00"   => "2027-12"
  "2028-02-29T23:59:59Z"        => "2028-02"
  "9999-12-31T23:59:59Z"        => "9999-12"
}
