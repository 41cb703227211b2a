// How a block's place is shown.
import json { Json }
import ./address
import ./place { Place }
import ./tree { Kind, Nodes }

pub type Level = server | account | site | path

// `name` is the node's, so for a path it's the site's domain.
pub data PlaceView { level: Level, node: Text, name: Text, path: Text? }
pub PlaceView is Json

table level_of(kind: Kind) -> Level {
  :server  => :server
  :account => :account
  :site    => :site
}

pub fn of(nodes: Nodes, at: Place) -> PlaceView {
  node = tree.node_at(nodes, at.node_id())
  whole = PlaceView { level: level_of(node.kind), node: at.node_id(), name: node.name, path: none }
  if at.path.is_empty() { return whole }
  PlaceView { ..whole, level: :path, path: address.path_text(at.path) }
}

// As in "path example.de/shop" or "server web-1".
pub fn PlaceView.in_words(self) -> Text { "{@level.name} {@name}{@path else ""}" }

pub fn all_in_words(nodes: Nodes, places: [Place]) -> List<Text> {
  places.map(at => of(nodes, at).in_words())
}
