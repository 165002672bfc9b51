// The organization chart: the house's departments, their posts, and who holds each post.
import json { Json }

// The secretariat chooses the ids of departments and posts, such as "steel-chief".
pub type Id = Text
  where 1 <= it.size <= 40 and it.bytes.all(byte => byte is 'a'..='z' | '0'..='9' | '-'),
    "must be 1 to 40 lower-case letters, digits or hyphens"

pub type Name = Text where not it.is_blank() and it.size <= 120, "must be 1 to 120 bytes of text"

pub table Rank      | level: Int {
  staff             | 1  // tantō
  supervisor        | 2  // kakarichō
  section_chief     | 3  // kachō
  deputy_manager    | 4  // jichō
  general_manager   | 5  // buchō
  director          | 6  // honbuchō
  managing_director | 7  // jōmu or senmu
  president         | 8  // shachō
}

// Any unit of the house, from a team to the head office, which alone has no parent.
pub data Department { name: Name, parent: Id? = none, head: Id }

// `holder` is an account's id. A proxy is a post and not a person, so the right to act for someone
// ends with a transfer.
pub data Post {
  title: Name,
  department: Id,
  rank: Rank,
  holder: Text? = none,
  proxies: List<Id> = [],
}

pub data Chart { departments: Map<Text, Department> = Map(), posts: Map<Text, Post> = Map() }
pub Chart is Json

pub fn Chart.employs(self, person: Str) -> Bool {
  @posts.any((_, post) => post.holder is some(holder) and holder == person)
}
