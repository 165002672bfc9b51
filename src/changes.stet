// The changes that a reorganization makes to the chart.
import json { Json }
import ./authority { Consultations, DealType, Tiers }
import ./chart { Chart, Department, Flaw, Id, Invalid, Name, Post, Proxies, Rank }

pub type Change =
  | set_department(SetDepartment)
  | set_post(SetPost)
  | appoint(Appoint)
  | vacate(OnePost)
  | abolish_post(OnePost)
  | merge(Merge)
  | set_deal_type(SetDealType)

pub Change is Json { tag = :member("type") }

// These three add what they name, or replace it. A post keeps its holder.
pub data SetDepartment { department: Id, name: Name, parent: Id? = none, head: Id }
pub data SetPost { post: Id, title: Name, department: Id, rank: Rank, proxies: Proxies = [] }
pub data SetDealType { deal_type: Id, name: Name, tiers: Tiers, consultations: Consultations = [] }

// Replaces the post's holder. The new one keeps any other posts, so a transfer also vacates one.
pub data Appoint { post: Id, holder: Text }

pub data OnePost { post: Id }

// Abolishes `department` and its head's post. Its other posts, and the departments under it, move.
pub data Merge { department: Id, into: Id }

// Returns the chart after all of the changes. Only that one has to be valid, so a department and
// the post that heads it can be added in either order.
pub fn applied(chart: Chart, changes: [Change]) -> Chart {
  claim if succeeds { result.is_sound() }

  var next = copy chart
  for index, change in changes {
    apply(edit next, change) catch flaw { fail Invalid { flaw, path: "changes[{index}]" } }
  }

  next.validate()
  next
}

fn apply(edit chart: Chart, change: Change) {
  match change {
    :set_department(SetDepartment { department, name, parent, head }) => {
      if chart.merged_into.has(department) { fail Flaw.id_retired }
      chart.departments[department] = Department { name, parent, head }
    }
    :set_post(SetPost { post, title, department, rank, proxies }) => {
      if chart.abolished_posts.has(post) { fail Flaw.id_retired }
      holder = chart.posts.get(post)?.holder
      chart.posts[post] = Post { title, department, rank, holder, proxies }
    }
    :set_deal_type(SetDealType { deal_type, name, tiers, consultations }) => {
      chart.deal_types[deal_type] = DealType { name, tiers, consultations }
    }
    :appoint(Appoint { post, holder }) => set_holder(edit chart, post, holder)
    :vacate(OnePost { post }) => set_holder(edit chart, post, none)
    :abolish_post(OnePost { post }) => abolish(edit chart, post)
    :merge(Merge { department, into }) => merge(edit chart, department, into)
  }
}

fn set_holder(edit chart: Chart, id: Str, take holder: Text?) {
  edit post = chart.posts.get(id) else fail Flaw.no_such_post
  post.holder = holder
}

fn abolish(edit chart: Chart, id: Str) {
  if chart.posts.swap_remove(id) is none { fail Flaw.no_such_post }
  chart.abolished_posts.add(id)
  for _, edit post in chart.posts {
    if post.proxies.any(proxy => proxy == id) {
      post.proxies = post.proxies.filter(proxy => proxy != id)
    }
  }
}

fn merge(edit chart: Chart, id: Id, into: Id) {
  // A department can't merge into itself, since it's gone by the second test.
  former = chart.departments.swap_remove(id) else fail Flaw.no_such_department
  if not chart.departments.has(into) { fail Flaw.no_such_department }
  abolish(edit chart, former.head)

  for _, edit post in chart.posts {
    if post.department == id { post.department = into }
  }

  for child_id, edit child in chart.departments {
    if child.parent == some(id) {
      child.parent = if child_id == into { former.parent } else { into }
    }
  }

  for _, edit successor in chart.merged_into {
    if successor == id { successor = into }
  }

  chart.merged_into[id] = into
}
