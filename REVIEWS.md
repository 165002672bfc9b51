# Reviews

## 2027-01-07, of 125f1cc

The people and posts below are those of src/house.tests. Each result was seen on the built server.

### Bugs, worst first

None loses data, shows a proposal to an outsider or lets one person satisfy two checks.

**1. A proposal stays stalled after a proxy's seal has freed the person who could finish it.**

- Input: appoint Ito to `plate-chief` as well as `steel-manager`, and vacate `plate-supervisor`.
  Sato submits a `sale` of 200 million for `plate`, and Mori approves it early. It's now rightly
  stalled, since Ito has `steel-manager` and nobody is left for `plate-chief`. Abe concurs as proxy
  for `steel-manager`, and Noda and Kato concur. Ito then concurs for `plate-chief`.
- Right answer: 201, and `approved`. Ito holds that post, didn't draft it and has no other check.
  README.md gives a post's check to its holder, and stalls a proposal only "if nobody is left".
- What it did: 403 `not_your_check`. The proposal `is_stalled`, waits on nobody and isn't in Ito's
  inbox. An order that changes nothing (appointing Ueda to the post that Ueda holds) gives Ito the
  check, so the same chart and seals get two answers. README.md does say that a stall lasts until
  the chart is changed, but here nothing in the chart needs changing.
- Random histories also met it on `circulating` proposals, and where the person freed was a senior.

**2. A holder whose proxy sealed for them loses the closed proposal when they're transferred.**

- Input: Sato submits a `sale` of 20 million for `plate`. Ono approves it for `plate-chief`, and Ito
  approves it. Suzuki can read it. Vacate `plate-chief`, and appoint Suzuki to `pipe-chief`. Suzuki
  asks for it again.
- Right answer: 200. NOTES.md says that a closed proposal can be read by everyone who was on its
  route when it closed, while they hold any post, including "a proxy or a holder who never sealed".
  Suzuki held a post on its route then, and it was sealed in Suzuki's name.
- What it did: 404, and it's gone from Suzuki's `GET /proposals`. Suzuki still reads one that was
  withdrawn before anyone sealed it, and Ono, transferred too, still reads one that Suzuki sealed.

**3. A person's name is refused well under the limit that's given.** This one is small.

- Input: `POST /people` with a `name` of 22 kanji (66 bytes), or of 65 letters.
- Right answer: 201, as NOTES.md says that a name takes up to 120 bytes and gives no other limit.
- What it did: 400, "that isn't a valid name". It takes 64 bytes. It refuses `佐藤　太郎` in the same
  words, for the full-width space that Japanese names are usually typed with.

### For the owner to decide

README.md or NOTES.md allows each of these, but they could hurt someone.

- **Should shutting a stolen secretariat's account end the codes that it gave out?** The old account
  reset Mori. After a start with a new `ADMIN_NAME`, that code still worked, and its holder approved
  a 200 million deal early as the president. The reset is on record, but README.md's cure for a
  stolen account doesn't say to reset those people again, or to look over the schedule.
- **Should a proposal that waits on a shut account be stalled?** With the old secretariat's account
  in `credit-manager`, a new proposal was accepted and given to it, though it can never log in. It
  wasn't `is_stalled`, and `GET /people` showed that account like any other.
- **May one person keep other people's seals through any rewording?** Suzuki and Noda approved
  "Plate for A". Abe, a proxy, sent it back for a typo with `keep_seals`, and Sato made it "Plate for
  B, unsecured". Both seals stood, though neither owner was asked.
- **May an emergency approval end with no review at all?** Ito approved 20 million early. Promoting
  Sato to `plate-chief` made it `approved` on Ito's seal alone, as did merging `plate` into `steel`.
- **May a drafter who has left the department still amend its proposal?** After moving to `pipe`,
  Sato couldn't submit for `plate`, but could retitle a returned one and raise it from 20 million to
  900 million.
- **Must a reason be visible?** A rejection whose comment is one zero-width space (U+200B) is taken.

### What was tried, and found right

- Four random histories against a separate model of which posts a route needs: about 10,000
  proposals, 25,000 seals and returns, and 28,000 reorganizations, with double posts, swaps, mergers,
  regradings, amendments and early approvals. They checked independence, the inbox, `GET /seals`, and
  that an order which changes nothing lapses no seal. They found only bug 1.
- Six callers at once sealing, sending back, approving early and withdrawing, 100 times over.
- A write repeated with its idempotency key across a kill, and orders that fell due while it was
  down.
- Odd amounts, times, names, queries and cursors, and misspelled or repeated fields.
- 2,000 open proposals with 20 seals each, on a chart of nearly 5,000 posts. Rotating 20 general
  managers took 0.7 s. An order given while 50 others were falling due took 9 s, and the revisions
  that were sampled all outlasted a kill. Paging gave each proposal and seal once, and an outsider
  got an empty page with no `next`.
- Not tried: a full disk or memory, damaged files, and a clock that's set back.
