// The blocks that are in place. Cases that need the same block share it.
import server/store
import ./address
import ./place { Place }
import ./tree { Line }

pub data Block {
  place: Place,
  since: Moment,
  required_by: List<Text> = [],  // cases' ids
  released_by: List<Text> = [],  // cases that once required it, whose history gets its restoration
}

// A released block stays in place until staff record that they've lifted it.
pub type Status = required | released

pub fn Block.status(self) -> Status {
  if @required_by.is_empty() { :released } else { :required }
}

pub type Blocks = store.Table<(Text, Text), Block>  // by node and path

pub fn key_of(at: Place) -> (Text, Text) { (at.node_id(), address.path_text(at.path)) }

// A case requires each of its blocks even if a wider one is in place, since that may be lifted
// first.
pub fn impose(edit blocks: Blocks, places: [Place], case_id: Str, now: Moment) {
  for at in places {
    var block = blocks.get(key_of(at)) else Block { place: at, since: now }
    block.required_by.push_unique(case_id)
    blocks.put(key_of(at), block)
  }
}

pub fn release(edit blocks: Blocks, places: [Place], case_id: Str) {
  for at in places {
    var block = blocks.get(key_of(at)) else panic("a block is kept while a case requires it")
    block.required_by.retain(id => id != case_id)
    block.released_by.push_unique(case_id)
    blocks.put(key_of(at), block)
  }
}

// The blocks that take the whole of this node offline.
pub fn over(blocks: Blocks, node: Line) -> List<Block> {
  node.filter_map(id => blocks.get((id, address.path_text(""))))
}

// The blocks that take this place offline.
pub fn covering(blocks: Blocks, at: Place) -> List<Block> {
  var found = over(blocks, at.line)
  for row in blocks.all().under(at.node_id()) {
    block = row.value()
    if not block.place.path.is_empty() and block.place.covers(at) { found.push(block) }
  }

  found
}
