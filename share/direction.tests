import ./helpers { ticks }

test "words that all go one way are laid out that way, whatever was cut" {
  expect direction_of("They are truly טובים מאוד", ticks("---++")) is :rtl
  expect direction_of("לדעתי Acme טובים יותר מאשר Zenith", ticks("-+---+")) is :ltr
  expect direction_of("ציון 10", ticks("-+")) is :ltr
}

test "a tie goes by the customer's first word, even if that's cut" {
  expect direction_of("10 לדעתי Acme לפני Zenith", ticks("--+++")) is :rtl
  expect direction_of("The חומוס beats פלאפל", ticks("-+++")) is :ltr
}

test "no kind of line break moves a tick to another word" (parts: List<Text>) {
  text = (parts + ["טוב"]).join(each("\n", "\r\n", "\r", "\n\n", "\u{2028}"))
  count = words_of(text).size
  expect source_direction(text, List.filled_by(count, at => at == count - 1)) is :rtl
}

test "a byte order mark on a line of its own moves no tick to another word" {
  expect source_direction("\u{feff}\nטוב", ticks("-+")) is :rtl
}

test "a word has one vote, by its first letter, and a number has none" {
  expect direction_of("ב-Acme", ticks("+")) is :rtl and direction_of("Proים", ticks("+")) is :ltr
  expect direction_of("Gets ٥ ٥", ticks("+++")) is :ltr
}
