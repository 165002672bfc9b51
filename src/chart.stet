// The organization chart: the house's departments, their posts, and who holds each post.
import json { Json }
import ./authority { DealType }

// The secretariat chooses the ids of departments and posts, such as "steel-chief".
pub type Id = Text
  where 1 <= it.size <= 40 and it.bytes.all(byte => byte is 'a'..='z' | '0'..='9' | '-'),
    "must be 1 to 40 lower-case letters, digits or hyphens"

pub type Name = Text where not it.is_blank() and it.size <= 120, "must be 1 to 120 bytes of text"

pub table Rank      | level: Int {
  staff             | 1  // tantō
  supervisor        | 2  // kakarichō
  section_chief     | 3  // kachō
  deputy_manager    | 4  // jichō
  general_manager   | 5  // buchō
  director          | 6  // honbuchō
  managing_director | 7  // jōmu or senmu
  president         | 8  // shachō
}

pub type Proxies = List<Id> where it.size <= 3

// Any unit of the house, from a team to the head office, which alone has no parent.
pub data Department { name: Name, parent: Id? = none, head: Id }

// `holder` is an account's id. A proxy is a post and not a person, so the right to act for someone
// ends with a transfer.
pub data Post {
  title: Name,
  department: Id,
  rank: Rank,
  holder: Text? = none,
  proxies: Proxies = [],
}

// An id that's in `merged_into` or `abolished_posts` is never used again, so an old seal or
// proposal can't come to mean something else.
pub data Chart {
  departments: Map<Text, Department> = Map(),
  posts: Map<Text, Post> = Map(),
  deal_types: Map<Text, DealType> = Map(),
  merged_into: Map<Text, Id> = Map(),  // the department that now does each former one's work
  abolished_posts: Set<Text> = Set(),
}

pub Chart is Json

pub fn Chart.employs(self, person: Str) -> Bool {
  @posts.any((_, post) => post.holder is some(holder) and holder == person)
}

pub fn Chart.holds(self, person: Str, post: Str) -> Bool {
  @posts.get(post) is some(found) and found.holder is some(holder) and holder == person
}

pub fn Chart.highest_post(self, person: Str, department: Str) -> Id? {
  held = @posts.filter_map((id, post) => {
    if post.department == department and @holds(person, id) { (id, post.rank.level) } else { none }
  })

  Id.of((try held.max_by(((_, level)) => level)).0)
}

// The department that does this one's work today, or none if the house never had it.
pub fn Chart.successor(self, department: Id) -> Id? {
  if @departments.has(department) { department } else { @merged_into.get(department) }
}

// A post as it is at one moment, for a record that has to outlast it.
pub data PostRecord { id: Id, title: Name, rank: Rank, department: Id, department_name: Name }

// Whether these are the same post with the same powers. A new title or name changes nothing.
pub fn PostRecord.has_authority_of(self, other: PostRecord) -> Bool {
  @id == other.id and @rank == other.rank and @department == other.department
}

// Whether this is how the chart has the post today.
pub fn Chart.agrees_with(self, record: PostRecord) -> Bool {
  @posts.get(record.id) is some(post)
    and post.title == record.title
    and post.rank == record.rank
    and post.department == record.department
    and @departments.get(post.department) is some(department)
    and department.name == record.department_name
}

// Whether this post heads a department, at a higher rank than the other's.
pub fn Chart.is_senior_to(self, post: Str, other: PostRecord) -> Bool {
  @posts.get(post) is some(senior)
    and senior.rank.level > other.rank.level
    and @departments.get(senior.department) is some(department)
    and department.head == post
}

pub fn Chart.record_of(self, id: Id) -> PostRecord {
  claim result.id == id and @agrees_with(result)

  Post { title, rank, department, .. } = @posts[id]
  PostRecord { id, title, rank, department, department_name: @departments[department].name }
}

pub fn Chart.head_of(self, department: Id) -> PostRecord {
  claim @agrees_with(result)
  claim result.id
    == @departments[
      if @departments.has(department) { department } else { @merged_into[department] }
    ].head

  current = @successor(department) else panic("a department only ends by merging")
  @record_of(@departments[current].head)
}

// The head of this department, or of its successor, and each head above them.
pub fn Chart.line(self, department: Id) -> List<PostRecord> {
  claim every head in result { @agrees_with(head) }
  claim result.size >= 1 and result[0] == @head_of(department)
  claim if @is_sound() { @rises(result) }
  claim @skips_nobody(result) and @departments[result[result.size - 1].department].parent is none

  var line: List<PostRecord> = [@head_of(department)]
  while @departments[line[line.size - 1].department].parent is some(parent) {
    invariant line.size >= 1 and line[0] == @head_of(department)
    invariant every head in line { @agrees_with(head) }
    invariant if @is_sound() { @rises(line) }
    invariant @skips_nobody(line)

    line.push(@head_of(parent))
  }

  line
}

// Whether each of these posts heads the parent of the department before it, or its successor.
pub spec fn Chart.skips_nobody(self, line: [PostRecord]) -> Bool {
  every i in 1..line.size {
    @departments.get(line[i - 1].department)?.parent is some(parent)
      and @departments.get(@successor(parent) else parent)?.head == some(line[i].id)
  }
}

// Whether each of these posts is senior to all those before it.
pub spec fn Chart.rises(self, line: [PostRecord]) -> Bool {
  every later in 0..line.size {
    every earlier in 0..later { @is_senior_to(line[later].id, line[earlier]) }
  }
}

// Whether each department's head is its own highest post, and is outranked by the head above.
pub spec fn Chart.is_sound(self) -> Bool {
  every id, department in @departments {
    @posts.get(department.head) is some(head)
      and head.department == id
      and if department.parent is some(parent) { @level_of_head(parent) > head.rank.level }
  } and every _, post in @posts { @level_of_head(post.department) >= post.rank.level }
}

// This is below every rank if there's no such department.
spec fn Chart.level_of_head(self, department: Str) -> Int {
  found = @departments.get(department) else return 0
  head = @posts.get(found.head) else return 0
  head.rank.level
}

// Why a chart, or a change to it, is refused.
pub table Flaw          | message: Literal {
  no_such_department    | "names a department that doesn't exist"
  no_such_post          | "names a post that doesn't exist"
  id_retired            | "reuses the id of something that was abolished"
  head_elsewhere        | "has to be headed by one of its own posts"
  outranks_head         | "outranks the head of its department"
  parent_not_senior     | "has to be under a department whose head outranks its own"
  needs_one_head_office | "must have exactly one with no parent, headed by a president"
  own_proxy             | "can't be its own proxy"
  too_many              | "has too many entries"
}

// `path` is where to look, such as "posts.steel-chief".
pub data Invalid { flaw: Flaw, path: Text }

const max_posts = 5_000
const max_deal_types = 200

// Fails unless a route can be derived for every department. Ranks rise strictly from a department
// to its parent, so there are no cycles, and every line ends at the president.
pub fn Chart.validate(self) {
  claim if succeeds { @is_sound() }

  if @posts.size > max_posts { fail Invalid { flaw: :too_many, path: "posts" } }
  if @deal_types.size > max_deal_types { fail Invalid { flaw: :too_many, path: "deal_types" } }

  for id, department in @departments {
    if @department_flaw(id, department) is some(flaw) {
      fail Invalid { flaw, path: "departments.{id}" }
    }
  }

  for id, post in @posts {
    if @post_flaw(id, post) is some(flaw) { fail Invalid { flaw, path: "posts.{id}" } }
  }

  for id, deal_type in @deal_types {
    if deal_type.consultations.any(it => @successor(it.department) is none) {
      fail Invalid { flaw: :no_such_department, path: "deal_types.{id}" }
    }
  }

  if @departments.count((_, department) => department.parent is none) != 1 {
    fail Invalid { flaw: :needs_one_head_office, path: "departments" }
  }
}

fn Chart.department_flaw(self, id: Str, department: Department) -> Flaw? {
  head = @posts.get(department.head) else return :no_such_post
  if head.department != id { return :head_elsewhere }

  parent_id = department.parent else {
    return if head.rank is :president { none } else { :needs_one_head_office }
  }

  parent = @departments.get(parent_id) else return :no_such_department
  senior = @posts.get(parent.head) else return :no_such_post
  if senior.rank.level > head.rank.level { none } else { :parent_not_senior }
}

fn Chart.post_flaw(self, id: Str, post: Post) -> Flaw? {
  department = @departments.get(post.department) else return :no_such_department
  head = @posts.get(department.head) else return :no_such_post
  if post.rank.level > head.rank.level { return :outranks_head }
  if post.proxies.any(proxy => proxy == id) { return :own_proxy }
  if post.proxies.all(proxy => @posts.has(proxy)) { none } else { :no_such_post }
}
