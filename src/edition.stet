// The record that sending a proposal back leaves.
import json { Json }
import ./chart { Chart, Id, PostRecord }
import ./checks { Capacity, Signer }
import ./seal { Comment }

// A request to send a proposal back. `keep_seals` lets its seals stand if it's reworded.
pub data Return { post: Id, comment: Comment = "", keep_seals: Bool = false, edition: Int = 1 }
pub Return is Json

// This isn't a seal, but says who acted, and for which post, as a seal does.
pub data SentBack {
  owner: Text,
  held: PostRecord,
  capacity: Capacity,
  for_post: PostRecord,
  comment: Comment,
  keep_seals: Bool,
  sent_at: Moment,
}

pub SentBack is Json

// Whether it has both posts as this chart does, and the chart entitles its owner to act.
pub fn SentBack.is_true_to(self, chart: Chart) -> Bool {
  signer = Signer { person: @owner, post: @held.id, capacity: @capacity }
  chart.agrees_with(@held)
    and chart.agrees_with(@for_post)
    and signer.may_answer_for(chart, @for_post)
}
