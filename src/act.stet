// What a seal and a record of sending back both say: who acted, when, and for which post.
import ./chart { Chart, PostRecord }
import ./checks { Capacity, Signer }

// `held` is the owner's own post at that moment, and `for_post` is the one that they answered for,
// which differs for a proxy or a senior.
pub data Act {
  owner: Str,
  held: read PostRecord,
  capacity: Capacity,
  for_post: read PostRecord,
  at: Moment,
}

pub fn Act.signer(self) -> Signer {
  Signer { person: @owner, post: @held.id, capacity: @capacity }
}

// Whether it has both posts as this chart does, and the chart entitles its owner to act.
pub fn Act.is_true_to(self, chart: Chart) -> Bool {
  chart.agrees_with(@held)
    and chart.agrees_with(@for_post)
    and @signer().may_answer_for(chart, @for_post)
}
