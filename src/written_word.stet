// One word of the producer's copy, as she wrote it.

// What a word looks like. Only speech is expected in the recording, though the others may be there:
// "Sanoin:" at the start of a line looks like a speaker's name.
pub type Role = speech | punctuation | note | speaker

pub data WrittenWord { text: Text, role: Role, follows_space: Bool, line: Int, stretch: Size }

pub fn WrittenWord.is_speech_or_name(self) -> Bool { @role is :speech | :speaker }

pub fn WrittenWord.ends_in_colon(self) -> Bool { @text.ends_with(":") }
