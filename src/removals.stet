// The sites that have been removed from the tree. They may still be hosted where they were, so the
// cases that were open by then go on counting them.
import server/store
import ./place { Place }
import ./tree { Line }

pub data Removal { domain: Text, line: Line }

// By server, and then by how many removals there had been, since the clock can tie or go back.
pub type Removals = store.Table<(Text, Int), Removal>

pub fn record(edit removals: Removals, removal: Removal) {
  // Every case that has opened so far counts it.
  claim every first in 0..=(old removals).count_in(:all) {
    every blocks: List<Place> {
      if any block in blocks { removal.line.starts_with(block.line) } {
        was_under(removals, first, blocks, removal.domain)
      }
    }
  }

  removals.insert((removal.line[0], removals.size()), removal)
}

// Whether a removal from this number on took a site with this domain from under one of the blocks.
pub spec fn was_under(removals: Removals, first: Int, blocks: [Place], domain: Str) -> Bool {
  any key: (Text, Int) {
    key.1 >= first
      and removals.row(key) is some(removal)
      and removal.domain == domain
      and any block in blocks {
        block.line[0] == key.0 and removal.line.starts_with(block.line)
      }
  }
}

// Those domains, for blocks on one server. They're in alphabetical order, and each comes once.
pub fn domains_under(removals: Removals, first: Int, server: Str, blocks: [Place]) -> List<Text> {
  require every block in blocks { block.line[0] == server }
  claim every domain: Text {
    result.has(domain) == was_under(removals, first, blocks, domain)
  }

  claim every i in 1..result.size { result[i - 1] < result[i] }

  keys = removals.all().under(server).from((server, first)).keys()
  prove every key in keys { key.0 == server and key.1 >= first }
  prove every key: (Text, Int) {
    if key.0 == server and key.1 >= first and removals.row(key) is not none { keys.has(key) }
  }

  var domains = List<Text>()
  for done, key in keys {
    invariant every domain in domains { was_under(removals, first, blocks, domain) }
    invariant every earlier in keys[..done] {
      if removals.row(earlier) is some(removal)
          and any block in blocks { removal.line.starts_with(block.line) } {
        domains.has(removal.domain)
      }
    }

    removal = removals.get(key) else panic("the walk has found it")
    if blocks.any(block => block.affects(removal.line)) { domains.push(removal.domain) }
  }

  domains.sort()
  domains.dedup()
  domains
}
