// The blocks that are in place. Cases that need the same block share it.
import server/store
import ./address
import ./place { Place }
import ./tree { Line }

pub data Block {
  place: Place,
  since: Moment,
  required_by: List<Text> = [],  // cases' ids
  released_by: List<Text> = [],  // cases that once required it, whose history gets its restoration
}

// A released block stays in place until staff record that they've lifted it.
pub type Status = required | released

pub fn Block.status(self) -> Status {
  if @required_by.is_empty() { :released } else { :required }
}

pub type BlockKey = (Text, Text)  // a node's id and a path
pub type Blocks = store.Table<BlockKey, Block>

pub fn key_of(at: Place) -> BlockKey { (at.node_id(), address.path_text(at.path)) }

pub spec fn is_among(key: BlockKey, places: [Place]) -> Bool {
  any at in places { key_of(at) == key }
}

// Those of `places` that aren't the same block as any of `others`.
pub fn without(places: [Place], others: [Place]) -> List<Place> {
  claim every key: BlockKey {
    is_among(key, result) == (is_among(key, places) and not is_among(key, others))
  }

  keys = Set.of(others.map(at => key_of(at)))
  places.filter(at => not keys.has(key_of(at)))
}

// Whether there's a block with this key, and it says that this case requires it.
pub spec fn lists(blocks: Blocks, key: BlockKey, case_id: Str) -> Bool {
  blocks.row(key) is some(block) and block.required_by.has(case_id)
}

pub spec fn are_keyed_by_place(blocks: Blocks) -> Bool {
  every key: BlockKey {
    if blocks.row(key) is some(block) { key_of(block.place) == key }
  }
}

// A case requires each of its blocks even if a wider one is in place, since that may be lifted
// first.
pub fn impose(edit blocks: Blocks, places: [Place], case_id: Str, now: Moment) {
  claim every key: BlockKey {
    every id: Text {
      lists(blocks, key, id)
        == (lists(old blocks, key, id) or (id == case_id and is_among(key, places)))
    }
  }

  claim if are_keyed_by_place(old blocks) { are_keyed_by_place(blocks) }

  for done, at in places {
    invariant every key: BlockKey {
      every id: Text {
        lists(blocks, key, id)
          == (lists(old blocks, key, id) or (id == case_id and is_among(key, places[..done])))
      }
    }

    invariant if are_keyed_by_place(old blocks) { are_keyed_by_place(blocks) }

    var block = blocks.get(key_of(at)) else Block { place: at, since: now }
    block.required_by.push_unique(case_id)
    blocks.put(key_of(at), block)
  }
}

pub fn release(edit blocks: Blocks, places: [Place], case_id: Str) {
  claim every key: BlockKey {
    every id: Text {
      lists(blocks, key, id)
        == (lists(old blocks, key, id) and not (id == case_id and is_among(key, places)))
    }
  }

  claim if are_keyed_by_place(old blocks) { are_keyed_by_place(blocks) }

  for done, at in places {
    invariant every key: BlockKey {
      every id: Text {
        lists(blocks, key, id)
          == (lists(old blocks, key, id) and not (id == case_id and is_among(key, places[..done])))
      }
    }

    invariant if are_keyed_by_place(old blocks) { are_keyed_by_place(blocks) }

    var block = blocks.get(key_of(at)) else panic("a block is kept while a case requires it")
    block.required_by.retain(id => id != case_id)
    block.released_by.push_unique(case_id)
    blocks.put(key_of(at), block)
  }
}

// The blocks that take the whole of this node offline.
pub fn over(blocks: Blocks, node: Line) -> List<Block> {
  claim every at: Place {
    if at.path.is_empty() and node.starts_with(at.line) and blocks.row(key_of(at)) is some(block) {
      result.has(block)
    }
  }

  node.filter_map(id => blocks.get((id, address.path_text(""))))
}

// The blocks that take this place offline.
pub fn covering(blocks: Blocks, at: Place) -> List<Block> {
  var found = over(blocks, at.line)
  for row in blocks.all().under(at.node_id()) {
    block = row.value()
    if not block.place.path.is_empty() and block.place.covers(at) { found.push(block) }
  }

  found
}
