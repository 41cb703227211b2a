// Choosing the blocks for a set of locations.
//
// The blocks that cover one location are nested, so one of them is the narrowest. Any choice has to
// include that block or one around it. So taking the narrowest for each location takes nothing
// offline that another choice would spare, and there's nothing to search for.
import ./place { Place }
import ./tree { Nodes }

// Whether the company can put a block there.
pub spec fn is_available(nodes: Nodes, block: Place) -> Bool {
  nodes.row(block.node_id()) is some(node)
    and if block.path.is_empty() { node.can_block } else { node.can_block_paths }
}

pub spec fn cover_all(blocks: [Place], locations: [Place]) -> Bool {
  every location in locations {
    any block in blocks { block.covers(location) }
  }
}

// Whether this is another way to block the locations.
pub spec fn is_choice(nodes: Nodes, blocks: [Place], locations: [Place]) -> Bool {
  cover_all(blocks, locations) and every block in blocks { is_available(nodes, block) }
}

pub fn block_for(nodes: Nodes, location: Place) -> Place {
  claim is_available(nodes, result) and result.covers(location)
  claim every other: Place {
    if is_available(nodes, other) and other.covers(location) { other.covers(result) }
  }

  if not location.path.is_empty() and tree.node_at(nodes, location.node_id()).can_block_paths {
    return location
  }

  depth = location.line.find_last_where(id => tree.node_at(nodes, id).can_block)
    else panic("a server can always be blocked")
  Place { line: copy location.line[..depth + 1] }
}

// Leaves out each block that another one covers.
fn outermost(blocks: [Place]) -> List<Place> {
  claim cover_all(result, blocks)
  claim every block in result { blocks.has(block) }

  var kept = List<Place>()
  for block in blocks {
    if kept.any(each => each.covers(block)) { continue }

    kept.retain(each => not block.covers(each))
    kept.push(block)
  }

  kept
}

pub fn blocks_for(nodes: Nodes, locations: [Place]) -> List<Place> {
  claim is_choice(nodes, result, locations)

  // Every other choice blocks all that this one does.
  claim every other: List<Place> {
    if is_choice(nodes, other, locations) { cover_all(other, result) }
  }

  outermost(locations.map(location => block_for(nodes, location)))
}

// What takes this block's place once just these locations are left under it. It stays if a proposal
// would choose anything that isn't a part of it, so one on an account or a server always does.
fn narrow(nodes: Nodes, block: Place, left: [Place]) -> List<Place> {
  proved require every location in left { block.covers(location) }
  claim cover_all(result, left)
  claim every new in result { new.is_part_of(block) }

  // On a site, it blocks no page that any other choice within the block would spare.
  claim if every location in left { location.line == block.line } {
    every other: List<Place> {
      if is_choice(nodes, other, left) and every each in other { each.is_part_of(block) } {
        is_choice(nodes, result, left) and cover_all(other, result)
      }
    }
  }

  proposed = blocks_for(nodes, left)
  if proposed.all(new => new.is_part_of(block)) { proposed } else { [block] }
}

// Narrows each of the blocks that has a cleared location under it, to those that are left.
pub fn after_clearing(
  nodes: Nodes,
  blocks: [Place],
  cleared: [Place],
  left: [Place],
) -> List<Place> {
  claim if cover_all(blocks, left) { cover_all(result, left) }
  claim every new in result {
    any block in blocks { new.is_part_of(block) }
  }

  var narrowed = List<Place>()
  for done, block in blocks {
    invariant every location in left {
      if any each in blocks[..done] { each.covers(location) } {
        any new in narrowed { new.covers(location) }
      }
    }

    if cleared.any(location => block.covers(location)) {
      narrowed.append(narrow(nodes, block, left.filter(location => block.covers(location))))
    } else {
      narrowed.push(block)
    }
  }

  narrowed
}

// Whether the blocks affect this node, and it's a site with none of the locations.
pub spec fn is_unrelated_site(nodes: Nodes, id: Str, blocks: [Place], locations: [Place]) -> Bool {
  nodes.row(id) is some(node)
    and node.kind is :site
    and (any block in blocks { node.line.starts_with(block.line) })
    and (every location in locations { location.node_id() != id })
}

// Returns the ids of the unrelated sites that these blocks on one server would affect.
pub fn unrelated_sites(
  nodes: Nodes,
  server: Str,
  blocks: [Place],
  locations: [Place],
) -> List<Text> {
  require every block in blocks { block.line[0] == server }
  claim every id: Text {
    result.has(id) == is_unrelated_site(nodes, id, blocks, locations)
  }

  related = Set.of(locations.map(location => location.node_id()))
  sites = tree.sites_on(nodes, server)
  var found = List<Text>()
  for done, id in sites {
    invariant every each in found { is_unrelated_site(nodes, each, blocks, locations) }
    invariant every each in sites[..done] {
      if is_unrelated_site(nodes, each, blocks, locations) { found.has(each) }
    }

    site = tree.node_at(nodes, id)
    if not related.has(id) and blocks.any(block => block.affects(site.line)) { found.push(id) }
  }

  found
}

pub proof fn no_choice_spares_a_site(
  nodes: Nodes,
  locations: [Place],
  other: List<Place>,
  id: Str,
) {
  require is_choice(nodes, other, locations)
  claim if is_unrelated_site(nodes, id, blocks_for(nodes, locations), locations) {
    is_unrelated_site(nodes, id, other, locations)
  }
}
