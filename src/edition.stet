// The records that sending a proposal back and amending it leave.
import json { Json }
import ./act { Act }
import ./chart { Id, PostRecord }
import ./authority { Yen }
import ./checks { Capacity, Deal, Departments }
import ./proposal { Title }
import ./seal { Comment }

pub type Description = Text where it.size <= 30_000

// What a proposal said at one time. The first edition has no note.
pub data Edition {
  title: Title,
  description: Description,
  deal: Deal,
  note: Comment,
  made_by: Text,
  made_at: Moment,
}

// A request to send a proposal back. `keep_seals` lets its seals stand if it's reworded.
pub data Return { post: Id, comment: Comment = "", keep_seals: Bool = false, edition: Int = 1 }
pub Return is Json

// This isn't a seal, but says who acted, and for which post, as a seal does.
pub data SentBack {
  owner: Text,
  held: PostRecord,
  capacity: Capacity,
  for_post: PostRecord,
  comment: Comment,
  keep_seals: Bool,
  sent_at: Moment,
}

pub SentBack is Json

pub fn SentBack.act(self) -> Act {
  Act { owner: @owner, held: @held, capacity: @capacity, for_post: @for_post, at: @sent_at }
}

// The drafter's answer to being sent back. What it leaves out stays as it is.
pub data Amendment {
  note: Comment = "",
  title: Title? = none,
  description: Description? = none,
  amount_yen: Yen? = none,
  also_involves: List<Id> = [],
}

pub Amendment is Json { null_is_none = false }

pub data TooManyDepartments {}

pub fn Amendment.applied_to(self, deal: Deal) -> Deal {
  claim if succeeds {
    result.amount_yen == (@amount_yen else deal.amount_yen) and result.extends(deal)
  }

  // It involves every department that was asked for, and no other is added.
  claim if succeeds {
    (every id in @also_involves { result.involves.has(id) })
      and every id in result.involves { deal.involves.has(id) or @also_involves.has(id) }
  }

  var involves = copy deal.involves
  for id in @also_involves {
    if not involves.has(id) {
      involves = Departments.of(involves + [id]) else fail TooManyDepartments {}
    }
  }

  Deal { ..deal, amount_yen: @amount_yen else deal.amount_yen, involves }
}
