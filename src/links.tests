test "each pair of dots has its own link" {
  var seen = Set<Link>()
  for high in 1..max_dots {
    for low in 0..high {
      link = between(low, high)
      expect between(high, low) == link and ends(link) == (low, high)
      seen.add(link)
    }
  }

  expect seen.size == max_links
}

test "a board has just the links between its own dots" {
  dots = each(2..=max_dots)
  for link in 0..max_links { expect has(among(dots), link) == (ends(link).1 < dots) }
}

test "a link's name reads back" {
  for link in 0..max_links { expect parse(name(link)) == link }
}

expect names(among(4)) == "AB AC AD BC BD CD"
expect parse("hA") == between(0, 7)

test "other words aren't links" {
  expect parse(each("", "A", "AA", "aA", "AI", "@B", "12", "ABC", "é")) is none
}

fn read_back(text: Str) -> Text? { (try parse_list(text)).map(link => name(link)).join(" ") }

test read_back {
  "CD,BE,AF"     => "CD BE AF"
  "fd,BA,eC"     => "DF AB CE"
  " GH, AB CD,," => "GH AB CD"
  ""             => none
  " , "          => none
  "AB,CD,ba"     => none
  "AB,CC"        => none
  "AB,HI"        => none
  "ABCD"         => none
  "triangle"     => none
}
