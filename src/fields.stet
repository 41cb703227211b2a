// The limits on what people write.
import ./cases { max_locations }

pub type Statement = Text where not it.is_blank() and it.size <= 8_000
pub type Contact = Text where not it.is_blank() and it.size <= 500
pub type UrlText = Text where it.size <= 2_048
pub type LocationIds = List<Int> where 1 <= it.size <= max_locations
