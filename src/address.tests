fn spelled(text: Str) -> Text? { parse(text)?.text() }

test "every spelling of a page gives one address" {
  spelling = each(
    "https://example.de/shop/login",
    "HTTP://WWW.Example.DE.:8080/shop/login/",
    "https://bank.de@example.de/shop/login?user=1#top",
    "https://example.de//shop/./x/../%6Cogin",
    " https://www.www.example.de/../shop/x/%2e%2E/login ",
  )

  expect spelled(spelling) == "example.de/shop/login"
}

test "pages that differ keep different addresses" {
  expect spelled("https://example.de") == "example.de/"
  expect spelled("https://shop.example.de/") == "shop.example.de/"
  expect spelled("https://www.de/") == "www.de/"
  expect spelled("https://example.de/Shop") == "example.de/Shop"
  expect spelled("https://example.de/a%2fb") == "example.de/a%2Fb"
}

test "a path is escaped in one way" {
  expect spelled("https://example.de/für mich") == "example.de/f%C3%BCr%20mich"
  expect spelled("https://example.de/f%c3%bcr%20mich") == "example.de/f%C3%BCr%20mich"
  expect spelled("https://example.de/100%") == "example.de/100%25"
  expect spelled("https://example.de/%ff") == "example.de/%FF"
}

test "what isn't a web address is refused" {
  text = each(
    "",
    "example.de/shop",
    "ftp://example.de/",
    "https:///shop",
    "https://localhost/",
    "https://a..de/",
    "https://müller.de/",
    `https://bank.de\@example.de/`,
  )

  expect parse(text) is none
}

test "an address reads back as itself" (path: Text) {
  if parse("https://example.de/{path}") is some(address) {
    expect parse("https://{address.text()}") == address
  }
}
