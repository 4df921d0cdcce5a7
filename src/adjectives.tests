test "any form of a regular adjective gives all three" {
  expect regular(each("albus", "alba", "album")) == Adjective("albus", "alba", "album")
  expect regular(each("viridis", "viride")) == Adjective("viridis", "viridis", "viride")
}

test "an r before the ending is no obstacle where the masculine is clear" {
  expect regular("obscurus") == Adjective("obscurus", "obscura", "obscurum")
  expect regular("palustre") == Adjective("palustris", "palustris", "palustre")
}

test "any other ending is refused, and so are -ae, -ra and -rum" {
  expect regular(each("niger", "minor", "albipes", "smithi", "mariae", "nigra", "obscurum")) is none
}

test "a hyphen doesn't hide an ending" {
  expect regular("al-bu-s") == Adjective("albus", "alba", "album")
  expect regular(each("maria-e", "nigr-a", "nigr-um")) is none
}

test hyphenate {
  "albonotatus", "albo-notata" => "albo-notatus"
  "albus", "a-l-b-a"           => "a-l-b-us"
  "alba", "alb-u-s"            => "alb-a"
  "album", "albu-s"            => "albu-m"
}
