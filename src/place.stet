// A place in the hosting tree, which a complaint can be about or a block can be put on.
import ./address { PagePath }
import ./tree { Line }

// A server, an account, a site, or a path on a site. A site's home page is the site itself.
pub data Place { line: Line, path: PagePath = "" }

pub fn Place.node_id(self) -> Text {
  claim @line.last() == some(result)

  @line[@line.size - 1]
}

// What NOTES.md means by a block, written apart from the code that `covers` runs. A block on a node
// takes all that's at or below the node. One on a path takes that page of that site, and each page
// whose URL goes on from there with a slash.
spec fn takes_offline(block: Place, page: Place) -> Bool {
  if block.path.is_empty() {
    block.line.size <= page.line.size and every depth, id in block.line { page.line[depth] == id }
  } else {
    blocked = address.path_in_url(block.path)
    asked = address.path_in_url(page.path)
    page.line == block.line
      and not page.path.is_empty()
      and (asked == blocked or (blocked + ['/']).is_prefix_of(asked))
  }
}

// Whether a block here takes `other` offline. A block on /shop covers /shop/cart, but not
// /shopping.
pub fn Place.covers(self, other: Place) -> Bool {
  claim result == takes_offline(self, other)

  if @path.is_empty() { return @affects(other.line) }
  other.line == @line and other.path.starts_with(@path)
}

// Whether this is that same block, or one on a path that lies within it on the same site.
pub fn Place.is_part_of(self, block: Place) -> Bool { @line == block.line and block.covers(self) }

// Whether a block here takes some or all of that node offline.
pub fn Place.affects(self, node: Line) -> Bool {
  claim result == node.starts_with(@line)

  // Lines on one server begin alike, so the last id rules most of them out sooner.
  last = @line.size - 1
  last < node.size and node[last] == @line[last] and node.starts_with(@line)
}

pub proof fn covering_is_transitive(outer: Place, middle: Place, inner: Place) {
  claim if outer.covers(middle) and middle.covers(inner) { outer.covers(inner) }
}
