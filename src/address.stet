// Domains and page addresses, each with one spelling, so that reports about the same page meet.
import url

// A site's name, in lowercase ASCII and without "www.".
pub type Domain = Text where is_domain(it)

fn is_domain(name: Str) -> Bool {
  name.size <= 253 and name.contains(".") and name.split('.').all(label => is_label(label))
}

fn is_label(label: Str) -> Bool {
  1 <= label.size <= 63 and label.bytes.all(c => c is 'a'..='z' | '0'..='9' | '-' | '_')
}

pub fn parse_domain(text: Str) -> Domain? {
  lowered = text.trim_suffix(".").lower_ascii()
  var name = lowered[..]
  while name.strip_prefix("www.") is some(rest) and rest.contains(".") { name = rest }
  Domain.of(name)
}

// Each segment with a slash after it, as in "shop/login/", so that one path is inside another just
// when it starts with it. The home page's is empty.
pub type PagePath = Text where it.is_empty() or it.ends_with("/")

pub data Address { domain: Domain, path: PagePath }

// What RFC 3986 allows in a path's segment without an escape.
const unescaped =
  ascii_set_where(c => { c.is_letter() or c.is_digit() or "-._~!$&'()*+,;=:@".has(c) })

// Reads an http or https URL. A block can't tell schemes, ports or queries apart, so those are
// dropped.
pub fn parse(text: Str) -> Address? {
  repaired = try url.repair(text)
  parts = try url.parse(repaired)
  scheme = try parts.normalized_scheme()
  if scheme != "http" and scheme != "https" { return none }

  domain = try parse_domain(try parts.normalized_host())
  var path = ""
  for segment in url.remove_dot_segments(parts.path).split('/') {
    if segment.is_empty() { continue }
    decoded = try segment.bytes.percent_decode()
    path.add("{decoded.percent_encode(keep: unescaped)}/")
  }

  Address { domain, path }
}

// A page's path as a URL has it, with the last slash moved to the front.
pub spec fn path_in_url(path: [u8]) -> [u8] {
  if path.is_empty() { ['/'] } else { ['/'] + path[..path.size - 1] }
}

// As in "/shop/login". This is the path that staff are told to block.
pub fn path_text(path: Str) -> Text {
  claim if path.is_empty() or path.ends_with("/") { result.bytes == path_in_url(path) }

  "/{path.trim_suffix("/")}"
}

// As in "example.de/shop/login".
pub fn Address.text(self) -> Text { "{@domain}{path_text(@path)}" }
