// Starts the server on data that was saved before proposals had editions. That build was given a
// house of three: Sato drafts, Suzuki checks and Mori decides. Sato submitted "Plate", Suzuki
// sealed it, and then a reorganization revised it.
import server/scenarios { TestClient }
import ./main
import ./scene { join, log_in, look_up }

with scenarios

const journal_0: [u8] = embed "first_edition_data/state.0"
const journal_1: [u8] = embed "first_edition_data/state.1"
const journal_end: [u8] = embed "first_edition_data/state.end"

fn with_old_data(scene: fn()) {
  scenarios.run(
    main.main,
    settings: ["ADMIN_NAME=registry", "ADMIN_PASSWORD=registry password"],
    files: [
      ("data/state.0", journal_0),
      ("data/state.1", journal_1),
      ("data/state.end", journal_end),
    ],
    scene,
  )
}

// A scene can't check the passwords that a real build hashed, so a new secretariat resets them.
fn reset_and_log_in(name: Str) -> TestClient {
  office = log_in("registry")
  expect join(office.post("/people/{look_up(office, name).id}/reset", "")).status() == 204
  log_in(name)
}

test "what was saved before there were editions is edition 1" {
  with_old_data(() => {
    (sato, mori) = (reset_and_log_in("sato"), reset_and_log_in("mori"))
    path = "/proposals/{sato.get("/proposals").text_at("proposals.0.id")}"
    shown = sato.get(path)
    expect shown.int_at("edition") == 1 and shown.int_at("seals.0.edition") == 1
    expect shown.text_at("last_revision.seals.0.outcome") == "stands"

    approved = mori.post("{path}/seals", `{"post":"president","kind":"approval"}`)
    expect approved.text_at("status") == "approved" and approved.int_at("seals.1.edition") == 1
  })
}

test "what was saved before there were editions can be sent back and amended" {
  with_old_data(() => {
    (sato, mori) = (reset_and_log_in("sato"), reset_and_log_in("mori"))
    path = "/proposals/{sato.get("/proposals").text_at("proposals.0.id")}"
    first = sato.get("{path}/editions")
    expect first.text_at("editions.0.description") == "鋼板の販売"

    expect mori.post("{path}/return", `{"post":"president","comment":"Why?","keep_seals":true}`)
        .status()
      == 201
    amended = sato.post("{path}/amendments", `{"note":"So","title":"Thick plate"}`)
    expect amended.int_at("edition") == 2 and amended.json_at("seals.0.stands") == "true"

    both = sato.get("{path}/editions")
    expect both.text_at("editions.0.title") == "Plate"
      and both.text_at("editions.1.title") == "Thick plate"
    expect both.json_at("editions.0.made_at") == first.json_at("editions.0.made_at")
  })
}

test "a seal that was saved before seals were listed is in its owner's list" {
  with_old_data(() => {
    (sato, suzuki) = (reset_and_log_in("sato"), reset_and_log_in("suzuki"))
    first = sato.get("/proposals")
    saved = sato.get("/proposals/{first.text_at("proposals.0.id")}").json_at("seals.0")
    own = suzuki.get("/seals")
    expect own.int_at("seals.size") == 1 and own.json_at("seals.0.seal") == saved
    expect own.json_at("seals.0.proposal") == first.json_at("proposals.0")

    body = `{"title":"Sheet","deal":DEAL}`.replace("DEAL", first.json_at("proposals.0.deal"))
    id = sato.post("/proposals", body).text_at("id")
    expect suzuki.post("/proposals/{id}/seals", `{"post":"plate-chief","kind":"approval"}`).status()
      == 201

    both = suzuki.get("/seals")
    expect both.int_at("seals.size") == 2 and both.text_at("seals.0.proposal.id") == id
    expect both.json_at("seals.1.seal") == saved
  })
}
