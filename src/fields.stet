// The limits on what people write.

pub type Statement = Text where not it.is_blank() and it.size <= 8_000
pub type Contact = Text where not it.is_blank() and it.size <= 500
pub type UrlText = Text where it.size <= 2_048
