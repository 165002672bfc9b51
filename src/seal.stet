// The record that a seal leaves.
import json { Json }
import unicode
import ./act { Act }
import ./chart { Id, PostRecord }
import ./checks { Capacity, Duty }
import ./refusal { Refusal }
import ./route { Step }

// The last two are for the review that follows an early approval.
pub table Kind | is_review: Bool | needs_comment: Bool {
  approval     | false           | false
  rejection    | false           | true
  concurrence  | true            | false
  objection    | true            | true
}

pub type Comment = Text where it.size <= 3_000

// Fails if a comment that has to say why is all white space, such as the full-width spaces that pad
// Japanese text. A zero-width space isn't white space, so it passes here, though `Str.is_blank`
// refuses one as a title.
pub fn check_reason(comment: Str) {
  if unicode.trim(comment).is_empty() { fail Refusal.needs_comment }
}

// What someone asks to stamp. They name the post and the edition, so that a seal which crosses with
// a reorganization or an amendment can't land on a check or a text that they didn't mean.
pub data Stamp { post: Id, kind: Kind, comment: Comment = "", edition: Int = 1 }
pub Stamp is Json

// A senior's request to approve early, in a post that they hold.
pub data Emergency { post: Id, reason: Comment, edition: Int = 1 }
pub Emergency is Json

// A proposal's seals are numbered from 1. `Act` explains the two posts.
pub data Seal {
  kind: Kind,
  is_early: Bool,
  owner: Text,
  held: PostRecord,
  capacity: Capacity,
  for_post: PostRecord,
  duty: Duty,
  comment: Comment,
  sealed_at: Moment,
  edition: Int = 1,
}

pub Seal is Json  // Whoever may read a proposal may read all of each seal.

pub fn Seal.act(self) -> Act {
  Act { owner: @owner, held: @held, capacity: @capacity, for_post: @for_post, at: @sealed_at }
}

// Whether this is the record of how that step was sealed.
pub fn Seal.is_for(self, step: Step) -> Bool {
  step.progress is :sealed(signer, _)
    and signer == @act().signer()
    and @for_post.has_authority_of(step.post)
    and (@duty is :decision) == (step.duty is :decision)
}
