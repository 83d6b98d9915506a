// What a person or a game can be called.

// Everyone sees a name, so it can't hold anything that could pass for the server's own words.
pub type Name = Text where is_name(it)

pub fn is_name(text: Str) -> Bool {
  1 <= text.size <= 16 and text.bytes.all(byte => byte is 'a'..='z' | '0'..='9')
}
