// A place in the hosting tree, which a complaint can be about or a block can be put on.
import ./tree { Line }

// A server, an account, a site, or a path on a site. A site's home page is the site itself.
pub data Place { line: Line, path: List<Text> = [] }

pub fn Place.node_id(self) -> Text { @line[@line.size - 1] }
