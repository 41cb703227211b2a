// Reading a URL isn't proved, so this follows two of them all the way to `covers`.

// Each is a different segment, though some begin alike, or would be equal if decoded twice.
table Segment  | plain: Str | escaped: Str {
  shop         | "shop"     | "%73hop"
  shopping     | "shopping" | "shop%70ing"
  capital      | "Shop"     | "%53hop"
  with_slash   | "shop%2Fa" | "shop%2fa"
  with_percent | "%2573hop" | "%25%37%33hop"
  with_umlaut  | "für"      | "f%c3%bcr"
}

type Spelling = plain | escaped | extra_slash | detour
type Spelled = List<(Segment, Spelling)> where it.size <= 4

fn place_of(path: Spelled, ending: Str) -> Place {
  text = path.map(((segment, spelling)) => match spelling {
    :plain => "/{segment.plain}"
    :escaped => "/{segment.escaped}"
    :extra_slash => "//{segment.plain}"
    :detour => "/./elsewhere/../{segment.plain}"
  })

  page = address.parse("https://shop.example{text.join("")}{ending}") else panic("it's a URL")
  Place { line: ["server", "account", "site"], path: page.path }
}

test "however URLs are spelled, a block covers just the pages whose segments begin with its own" (
  first: Spelled,
  second: Spelled,
) {
  ending = each("", "/", "?next=/shop/", "#/shop")
  for size in 0..=first.size {
    // Two generated paths seldom begin alike, so the page also gets some of the block's segments.
    page = (first[..size].map(((segment, _)) => (segment, Spelling.plain)) + second).first_items(4)
    is_inside = page.map(each => each.0).starts_with(first.map(each => each.0))
    expect place_of(first, "").covers(place_of(copy page, ending)) == is_inside
  }
}
