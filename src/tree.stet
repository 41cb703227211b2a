// The hosting tree. A server has accounts, and an account has sites and further accounts.
import error
import server/store
import ./address { Domain }

pub const max_depth = 32
pub const max_sites_per_server = 50_000

pub type Name = Text where not it.is_blank() and it.size <= 253
pub type Kind = server | account | site

// Nodes' ids, from a server down to one of its nodes. A node never moves, so its line never
// changes.
pub type Line = List<Text> where 1 <= it.size <= max_depth

pub data Node {
  kind: Kind,
  name: Name,  // A site's name is its domain.
  line: Line,
  // The reseller or customer who answers for it. A site has none, and nor do the company's own
  // servers.
  holder: Text? = none,
  can_block: Bool = true,
  can_block_paths: Bool = false,
}
  where (kind is not :server or can_block)
    and (kind is not :account or holder is not none)
    and (not can_block_paths or (kind is :site and can_block))

pub fn Node.parent(self) -> Text? { @line.get(@line.size - 2) }

pub data NodeIndexes {
  parent: store.Index<Text>,  // Servers are under "".
  holder: store.Index<Text>,
  domain: store.Index<Text>,
  sites_on: store.Index<Text>,  // by server
}

pub NodeIndexes is store.Indexes<Text, Node> {
  fn add_keys(edit self, _id: Text, node: Node) {
    @parent.add(node.parent() else "")
    if node.holder is some(holder) { @holder.add(holder) }
    if node.kind is :site {
      @domain.add_unique(node.name)
      @sites_on.add(node.line[0])
    }
  }
}

pub type Nodes = store.Table<Text, Node, store.InMemory, NodeIndexes>

// Each node's line is its parent's and then its own id, so a line skips no level.
pub spec fn is_whole(nodes: Nodes) -> Bool {
  every id: Text {
    if nodes.row(id) is some(node) {
      node.line.last() == some(id)
        and if node.parent() is some(parent_id) {
          nodes.row(parent_id) is some(parent)
            and parent.kind is not :site
            and parent.line == node.line[..node.line.size - 1]
        } else {
          node.kind is :server
        }
    }
  }
}

// For an id that came from a line.
pub fn node_at(nodes: Nodes, id: Str) -> Node {
  nodes.get(id) else panic("a node is kept while anything is below it")
}

pub fn find_site(nodes: Nodes, domain: Domain) -> Node? {
  claim if result is some(site) {
    site.kind is :site and site.name == domain and any id: Text { nodes.row(id) == some(site) }
  }

  claim every id: Text {
    if nodes.row(id) is some(node) and node.kind is :site and node.name == domain {
      result is not none
    }
  }

  (_, site) = try nodes.find(it => it.domain, domain)
  site
}

pub spec fn holds(nodes: Nodes, party: Str, id: Str) -> Bool {
  nodes.row(id) is some(node) and node.holder is some(holder) and holder == party
}

// Whether these parties are the holders of the nodes on this line, with none left out.
pub spec fn are_the_holders(nodes: Nodes, parties: [Text], line: [Text]) -> Bool {
  (every id in line {
    nodes.row(id) is some(node) and if node.holder is some(holder) { parties.has(holder) }
  })
    and every party in parties {
      any id in line { holds(nodes, party, id) }
    }
}

// The parties who answer for a node, from the top down. One who holds several levels is listed
// once.
pub fn chain_of(nodes: Nodes, line: Line) -> List<Text> {
  claim are_the_holders(nodes, result, line)

  // Whoever comes after a party holds nothing at or above that party's highest node.
  claim every later in 0..result.size {
    every earlier in 0..later {
      any depth in 0..line.size {
        holds(nodes, result[earlier], line[depth])
          and every above in 0..=depth { not holds(nodes, result[later], line[above]) }
      }
    }
  }

  var chain = List<Text>()
  for id in line {
    if node_at(nodes, id).holder is some(holder) { chain.push_unique(holder) }
  }

  chain
}

table may_contain(parent: Kind, child: Kind) -> Bool {
  :server or :account | :account => true
  :account            | :site    => true
  _                   | _        => false
}

// The line that a new node would have, or a refusal.
pub fn line_under(nodes: Nodes, parent_id: Str, kind: Kind, id: Str) -> Line {
  parent = error.check_field("parent", nodes.get(parent_id), "isn't a server or an account")
  error.check(
    may_contain(parent.kind, kind),
    "a site goes in an account, and an account in a server or an account",
    code: "wrong_parent",
  )

  if kind is :site and nodes.count_by(it => it.sites_on, parent.line[0]) >= max_sites_per_server {
    fail error.conflict("the server has too many sites", code: "server_full")
  }

  var line: List<Text> = parent.line
  line.push(id)
  Line.of(line) else fail error.conflict("the accounts are nested too deeply", code: "too_deep")
}

// The ids of the sites on a server. A copy of their rows could take more memory than a full store
// leaves for a request.
pub fn sites_on(nodes: Nodes, server: Str) -> List<Text> {
  claim every id in result { nodes.row(id) is some(site) and site.kind is :site }
  claim every id: Text {
    if nodes.row(id) is some(node) and node.kind is :site and node.line[0] == server {
      result.has(id)
    }
  }

  nodes.all_with_key(it => it.sites_on, server).keys()
}
