// Why something can't be done with a proposal. A case's name is the error's code in the API.
pub table Refusal    | status: u16 | message: Literal {
  no_such_deal_type  | 422         | "there are no rules for that type of deal"
  no_such_department | 422         | "a department of the deal doesn't exist, or has merged"
  not_in_department  | 403         | "you hold no post in the department that proposes this"
  unstaffed          | 409         | "nobody independent is left for one of this deal's checks"
  not_circulating    | 409         | "the proposal is no longer circulating"
  not_returned       | 409         | "the proposal hasn't been sent back to you"
  not_under_review   | 409         | "the proposal isn't waiting for reviews of an early approval"
  not_senior_enough  | 403         | "only the holder of the deciding post, or one above it, can do that"
  not_on_route       | 409         | "that post isn't on the proposal's route"
  already_sealed     | 409         | "that check has its seal already"
  not_independent    | 403         | "you drafted this proposal, or answer for another of its checks"
  not_your_check     | 403         | "you don't answer for that post on this route"
  out_of_turn        | 409         | "an earlier check is still waiting for its seal"
  needs_comment      | 422         | "that needs a comment that says why"
  stale_edition      | 409         | "that isn't the proposal's current edition"
  too_many_editions  | 409         | "the proposal has had as many editions as it may"
}
