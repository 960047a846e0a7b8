test Choice.named {
  "1"                    => :chapter(0)
  "12"                   => :chapter(11)
  "tricky-4711"          => :wild(:tricky, 4711)
  "0"                    => none
  "13"                   => none
  ""                     => none
  "sticky-1"             => none
  "tricky--1"            => none
  "2027-02-30"           => none
  "-9223372036854775808" => none
}

test "a choice's name leads back to it" (choice: Choice) {
  expect Choice.named(choice.name()) == choice
}
