// The blocks that are in place. Cases that need the same block share it.
import server/store
import ./address
import ./place { Place }
import ./tree { Line }

pub data Block {
  place: Place,
  since: Moment,
  required_by: List<Text> = [],  // cases' ids
}

pub type Blocks = store.Table<(Text, Text), Block>  // by node and path

pub fn key_of(at: Place) -> (Text, Text) { (at.node_id(), address.path_text(at.path)) }

// A case requires each of its blocks even if a wider one is in place, since that may be lifted
// first.
pub fn impose(edit blocks: Blocks, places: [Place], case_id: Str, now: Moment) {
  for at in places {
    var block = blocks.get(key_of(at)) else Block { place: at, since: now }
    block.required_by.push_unique(case_id)
    blocks.put(key_of(at), block)
  }
}

// The blocks that take the whole of this node offline.
pub fn over(blocks: Blocks, node: Line) -> List<Block> {
  node.filter_map(id => blocks.get((id, address.path_text([]))))
}
