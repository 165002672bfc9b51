# Reviews

Nothing below is still open. Bugs 1, 2 and 4 are fixed, and the owner has let 3 and 5 stand.
Shutting a secretariat's account now ends its codes, a start that can't replace it fails, and
README.md's advice on memory counts orders. The other questions stand as built, as NOTES.md says.

## 2027-01-07, of 125f1cc

The people and posts below are those of src/house.tests. Each result was seen on the built server.

### Bugs, worst first

None loses data, shows a proposal to an outsider or lets one person satisfy two checks.

**1. A proposal stays stalled after a proxy's seal has freed the person who could finish it.**

- Input: appoint Ito to `plate-chief` as well as `steel-manager`, and vacate `plate-supervisor`.
  Sato submits a `sale` of 200 million for `plate`, and Mori approves it early. It's now rightly
  stalled, since Ito has `steel-manager` and nobody is left for `plate-chief`. Abe concurs as proxy
  for `steel-manager`, and Noda and Kato concur. Ito then concurs for `plate-chief`.
- Right answer: 201, and `approved`. Ito holds that post, didn't draft it and has no other check.
  README.md gives a post's check to its holder, and stalls a proposal only "if nobody is left".
- What it did: 403 `not_your_check`. The proposal `is_stalled`, waits on nobody and isn't in Ito's
  inbox. An order that changes nothing (appointing Ueda to the post that Ueda holds) gives Ito the
  check, so the same chart and seals get two answers. README.md does say that a stall lasts until
  the chart is changed, but here nothing in the chart needs changing.
- Random histories also met it on `circulating` proposals, and where the person freed was a senior.

**2. A holder whose proxy sealed for them loses the closed proposal when they're transferred.**

- Input: Sato submits a `sale` of 20 million for `plate`. Ono approves it for `plate-chief`, and Ito
  approves it. Suzuki can read it. Vacate `plate-chief`, and appoint Suzuki to `pipe-chief`. Suzuki
  asks for it again.
- Right answer: 200. NOTES.md says that a closed proposal can be read by everyone who was on its
  route when it closed, while they hold any post, including "a proxy or a holder who never sealed".
  Suzuki held a post on its route then, and it was sealed in Suzuki's name.
- What it did: 404, and it's gone from Suzuki's `GET /proposals`. Suzuki still reads one that was
  withdrawn before anyone sealed it, and Ono, transferred too, still reads one that Suzuki sealed.

**3. A person's name is refused well under the limit that's given.** This one is small.

- Input: `POST /people` with a `name` of 22 kanji (66 bytes), or of 65 letters.
- Right answer: 201, as NOTES.md says that a name takes up to 120 bytes and gives no other limit.
- What it did: 400, "that isn't a valid name". It takes 64 bytes. It refuses `佐藤　太郎` in the same
  words, for the full-width space that Japanese names are usually typed with.

### For the owner to decide

README.md or NOTES.md allows each of these, but they could hurt someone.

- **Should shutting a stolen secretariat's account end the codes that it gave out?** The old account
  reset Mori. After a start with a new `ADMIN_NAME`, that code still worked, and its holder approved
  a 200 million deal early as the president. The reset is on record, but README.md's cure for a
  stolen account doesn't say to reset those people again, or to look over the schedule.
- **Should a proposal that waits on a shut account be stalled?** With the old secretariat's account
  in `credit-manager`, a new proposal was accepted and given to it, though it can never log in. It
  wasn't `is_stalled`, and `GET /people` showed that account like any other.
- **May one person keep other people's seals through any rewording?** Suzuki and Noda approved
  "Plate for A". Abe, a proxy, sent it back for a typo with `keep_seals`, and Sato made it "Plate for
  B, unsecured". Both seals stood, though neither owner was asked.
- **May an emergency approval end with no review at all?** Ito approved 20 million early. Promoting
  Sato to `plate-chief` made it `approved` on Ito's seal alone, as did merging `plate` into `steel`.
- **May a drafter who has left the department still amend its proposal?** After moving to `pipe`,
  Sato couldn't submit for `plate`, but could retitle a returned one and raise it from 20 million to
  900 million.
- **Must a reason be visible?** A rejection whose comment is one zero-width space (U+200B) is taken.

### What was tried, and found right

- Four random histories against a separate model of which posts a route needs: about 10,000
  proposals, 25,000 seals and returns, and 28,000 reorganizations, with double posts, swaps, mergers,
  regradings, amendments and early approvals. They checked independence, the inbox, `GET /seals`, and
  that an order which changes nothing lapses no seal. They found only bug 1.
- Six callers at once sealing, sending back, approving early and withdrawing, 100 times over.
- A write repeated with its idempotency key across a kill, and orders that fell due while it was
  down.
- Odd amounts, times, names, queries and cursors, and misspelled or repeated fields.
- 2,000 open proposals with 20 seals each, on a chart of nearly 5,000 posts. Rotating 20 general
  managers took 0.7 s. An order given while 50 others were falling due took 9 s, and the revisions
  that were sampled all outlasted a kill. Paging gave each proposal and seal once, and an outsider
  got an empty page with no `next`.
- Not tried: a full disk or memory, damaged files, and a clock that's set back.

## 2027-01-07, a second review, of be869f7

The code is the same as above, so bugs 1 to 3 are still open. This review looked where that one
didn't. Each result was seen on the built server.

### Bugs, worst first

Neither loses data or lets one person satisfy two checks.

**4. A scheduled reorganization can stop the whole house, with memory sized as README.md says.**

- Input: a house like that of test/largest.stet, with 2,000 open proposals on routes of 28 checks,
  three proxies for each, the longest ids and names, and no descriptions. Start it with
  `STET_MEMORY=256M`. The server logs that it uses 82 to 85 MB, a third of that. Schedule an order
  that vacates one clerk's post, for a second later.
- Right answer: it takes effect, usually in under a second, as NOTES.md says. The house is within
  every limit, and README.md asks only that the data be under half of the memory.
- What it did: the order got 201, and was still `scheduled` 200 s after its time, and after a
  restart. Every seal and submission that was tried got 503 `reorganizing`, while `/healthz` said
  `ok`. The clerk who should have lost their post could still read and withdraw proposals. The log
  said that the job "ran out of memory". The same order with no `effective_at` got 507
  `over_memory`, so nobody can be transferred or dismissed at all.
- It failed up to 400M, where the data is a fifth of the memory. An order went through at 450M.
  Canceling the order let people seal again, and a start with 512M carried it out.
- Ordinary proposals meet it only near the half: 7,000 closed and 1,990 open ones, of five checks
  each, take 29 MB. They stuck in the same way at 56M, which is just past it, and worked at 64M.

**5. Someone who has lost their last post is still sent a proposal, if they repeat a write.** This
one is small, since they get only the reply that they were sent before, and only for a day.

- Input: Sato submits a `sale` of 200 million for `plate`. Suzuki approves it, with an
  `idempotency-key`. Vacate `plate-chief`. Suzuki sends the same request again.
- Right answer: a reply without the proposal. NOTES.md says that someone who holds no post "can't
  read or do anything with a proposal", and Suzuki's `GET` of it does get 403 `no_post`.
- What it did: 201, with the whole proposal, including its description and amount.

### For the owner to decide

README.md or NOTES.md allows each of these, but they could hurt someone.

- **Should a start fail if it can't replace a stolen secretariat's account?** The old account invited
  someone called `office2`. A start with `ADMIN_NAME=office2` then served as usual, and the old
  session kept all its powers. So did a start with a new name and a short or common password. The
  only sign is a warning in the log.
- **May a drafter shed the department that sent a proposal back?** Noda sent back a sale of 50 million
  for Credit. Sato made it 49,999,999 yen, and Suzuki and Ito approved it. Noda got 404 from the
  amendment on, and so can't learn what became of it.
- **Should an early approver be told that they'll stall the review?** With `legal-manager` vacant,
  Mori sealed for it as the senior, and then approved early. That seal lapsed, and nobody was left
  to review for Legal. The proposal can't be finished or withdrawn until the chart changes.
- **Should orders count in README.md's advice on memory?** Each one adds an explanation to every open
  proposal for good, even if it changes nothing for them. With 2,000 open, 250 orders that changed
  nothing took the server from 18 MB to 78 MB.

### What was tried, and found right

- A full disk: writes got 507, reads went on, and an order that fell due meanwhile took effect once
  there was room. With memory full, writes got 507 and logins 503, and a withdrawal still worked.
- Each data file cut short, removed or with a bit flipped, after a kill and after a clean stop. The
  server had everything or refused to start, except that a journal cut short after a kill loses its
  end, with a line in the log. A second server on the same folder was refused.
- The clock set back an hour, and forward by a day, 8 days and 400 days. The daily limit, codes and
  sessions ran out, and people whose codes had expired kept their ids when invited again. After it's
  set back, a later seal can have an earlier `sealed_at`.
- Random charts and histories: about 11,000 proposals, 63,000 seals and other acts, and 9,500
  reorganizations. They checked who is chosen: the holder, then a proxy that the tier permits, then
  the nearest senior. They also checked that `owner_needed_later` is true whenever it's given.
- Random histories saved by the builds of feac432 and 5b099cd, and opened by this one. They read the
  same, but for the reworded sentence for `owner_needed_later`, and `GET /seals` counted every seal.
- 210,000 proposals: an outsider's list took 0.6 s, and a restart 3 s. Orders of 2,000 changes, 200
  times over. With memory to spare, replacing every head of 2,000 routes of 28 checks took 2.3 s.
- Names that differ by case or by Unicode form, blank titles, and an `ADMIN_NAME` that's a clerk's.
