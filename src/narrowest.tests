import server/store
import ./tree { Kind, Line, Node }

// The tree that these tests use, as each node's line. A site's name has a dot.
const lines: List<Text> = [
  "server",
  "server reseller",
  "server reseller carl",
  "server reseller carl shop.example",
  "server reseller carl blog.example",
  "server reseller carl sub",
  "server reseller carl sub club.example",
  "server reseller bea",
  "server reseller bea bakery.example",
  "server direct",
  "server direct law.example",
]

fn place_at(line: Str, path: Str = "") -> Place {
  Place {
    line: line.words().map(word => copy word),
    path: path.words().map(word => "{word}/").join(""),
  }
}

// `available` has the ids of the nodes that can be blocked, and "ID/" if a site's paths can be.
fn tree_with(available: [Text]) -> Nodes {
  var nodes: Nodes = store.Table()
  for text in lines {
    top = place_at(text)
    name = top.node_id()
    kind: Kind = if name == "server" {
      :server
    } else if name.contains(".") {
      :site
    } else {
      :account
    }

    can_block_paths = available.has("{name}/")
    nodes.insert(name, Node {
      kind,
      name,
      line: top.line,
      holder: if kind is :account { name } else { none },
      can_block: kind is :server or can_block_paths or available.has(name),
      can_block_paths,
    })
  }

  nodes
}

const shop = "server reseller carl shop.example"
const blog = "server reseller carl blog.example"

test "a block on a path covers whole segments of one site" {
  block = place_at(shop, "a")
  expect block.covers(place_at(shop, "a")) and block.covers(place_at(shop, "a b"))
  expect not block.covers(each(place_at(shop, "ab"), place_at(shop), place_at(blog, "a")))
}

test "paths are blocked one by one, unless one is inside another" {
  nodes = tree_with(["shop.example/"])
  pages = [place_at(shop, "a b"), place_at(shop, "a"), place_at(shop, "c d"), place_at(shop, "c e")]
  expect blocks_for(nodes, pages) == pages[1..]
  expect blocks_for(nodes, [place_at(shop, "a"), place_at(shop)]) == [place_at(shop)]
  expect blocks_for(nodes, []) == []
}

test "a site that can't be blocked takes its account along, with the accounts inside it" {
  nodes = tree_with(["shop.example/", "carl", "reseller"])
  pages = [place_at(shop, "a"), place_at(blog, "b")]
  blocks = blocks_for(nodes, pages)
  expect blocks == [place_at("server reseller carl")]
  expect unrelated_sites(nodes, "server", blocks, pages) == ["club.example"]
}

// The items of `all` whose bits are set.
fn subset(all: [Text], bits: Int) -> List<Text> {
  var chosen = List<Text>()
  for i, item in all {
    if (bits >> i) % 2 == 1 { chosen.push(item) }
  }

  chosen
}

// The model knows only that a block on a node takes down the sites whose lines name it.
fn sites_down(blocked: [Text]) -> List<Text> {
  lines.filter(line => line.contains(".") and blocked.any(id => line.words().has(id)))
}

test "in every small tree, trying all choices finds none that affects fewer unrelated sites" {
  nodes_on_the_way: List<Text> = [
    "reseller", "carl", "shop.example", "blog.example", "bea", "bakery.example",
  ]
  sites: List<Text> = [shop, blog, "server reseller bea bakery.example"]
  for available_bits in 0..64 {
    available = subset(nodes_on_the_way, available_bits) + ["server"]
    nodes = tree_with(available)
    for upheld_bits in 1..8 {
      upheld = subset(sites, upheld_bits)
      var fewest = lines.size
      for choice_bits in 0..2.pow(available.size) {
        down = sites_down(subset(available, choice_bits))
        if upheld.all(site => down.has(site)) { fewest = min(fewest, down.size - upheld.size) }
      }

      pages = upheld.map(site => place_at(site, "page"))
      expect unrelated_sites(nodes, "server", blocks_for(nodes, pages), pages).size == fewest
    }
  }
}
