// The hosting tree.
import server/store

pub type Name = Text where not it.is_blank() and it.size <= 253

pub data Node { name: Name }

pub type Nodes = store.Table<Text, Node>
