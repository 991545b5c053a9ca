// The name of a station, a beam or a datum. It's one word of the protocol, and a beam's is also the
// name of a file. It has no capitals, since on some disks two spellings would share that file.
pub type Name = Text where is_name(it), "must be 1 to 64 of a-z, 0-9, - and _"

fn is_name(text: Str) -> Bool {
  1 <= text.size <= 64 and text.bytes.all(c => c is 'a'..='z' | '0'..='9' | '-' | '_')
}

expect Name.of("post-1_a") is not none
expect Name.of(each("", "Post", "a b", "../a", "a".repeat(65))) is none
