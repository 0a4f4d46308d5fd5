// The names of editions, ads and advertisers.

pub const max_name_size = 40

// A name has no capitals, so that two spellings can't stand for one advertiser.
pub type Name = Text where 1 <= it.size <= max_name_size and it.bytes.all(c => is_name_byte(c))

fn is_name_byte(c: u8) -> Bool { c is 'a'..='z' | '0'..='9' | '-' | '_' | '.' | '&' | '\'' }
