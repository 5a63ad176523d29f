// The names that coordinators choose. None has a space or a colon, so each is one word of a line.

pub type Name = Text where is_name(it)

pub type WorkerId = Name
pub type VisitId = Name
pub type Place = Name
pub type Skill = Name

fn is_name(text: Str) -> Bool {
  1 <= text.size <= 64
    and text != "-"  // That stands for an empty list of skills.
    and text.bytes.all(c => c is 'a'..='z' | 'A'..='Z' | '0'..='9' | '-' | '_')
}
