// Searches of all the routes, for one that leaks a sheet, exceeds a role or breaks a rule.
import json
import server/access_test { Customer }
import server/request_search
import server/scenarios { TestClient, anonymous }
import server/two_worlds
import ../main { with_server }
import ./helpers {
  appoint, consent, drop_history, five_cues, hand_over, new_sheet, set_levels, sign_up, undo,
  write_show,
}

// A production with a person in each role, and a spare assistant who can be dismissed.
fn set_up_production(name: Str) -> Customer {
  designer = sign_up(name)
  (assistant, operator, spare) =
    (sign_up("{name}_assistant"), sign_up("{name}_operator"), sign_up("{name}_spare"))
  sheet = "/sheets/{designer.post("/sheets", json.object().put("title", "A play by {name}").finish()).text_at("id")}"
  _ = appoint(designer, sheet, "{name}_assistant", "assistant")
  _ = appoint(designer, sheet, "{name}_operator", "operator")
  spare_place = appoint(designer, sheet, "{name}_spare", "assistant")
  write_show(designer, sheet, five_cues)
  _ = designer.patch("{sheet}/cues/2", `{"mode":"cue_only","levels":{"1":10,"2":20}}`)
  _ = set_levels(designer, sheet, 1, `{"1":50,"2":30}`, seen: `{"1":50,"2":30}`)
  _ = assistant.patch(
    "{sheet}/cues/1",
    json.object().put("mode", "carry").put("label", "A cue by {name}").finish(),
  )
  _ = undo(assistant, sheet, 7)
  _ = drop_history(designer, sheet, 1)
  for member in [spare, assistant, operator] { consent(member, sheet) }
  _ = operator.delete("{sheet}/consent")

  // It's another sheet that's handed over, so that everyone keeps their role on the first.
  tour = new_sheet(designer)
  heir = sign_up("{name}_heir")
  _ = appoint(designer, tour, "{name}_heir", "operator")
  consent(heir, tour)
  _ = hand_over(designer, tour, "{name}_heir")
  Customer {
    people: [designer, assistant, operator],
    leavers: [(spare, designer.new_request("DELETE", spare_place, ""))],
    refused: [
      (operator, "POST PATCH DELETE /sheets/:sheet_id/* except /sheets/:sheet_id/consent"),
      (assistant, "POST DELETE /sheets/:sheet_id/crew/*"),
      (assistant, "POST /sheets/:sheet_id/designer"),
      (assistant, "DELETE /sheets/:sheet_id/history"),
      (assistant, "DELETE /sheets/:sheet_id"),
    ],
  }
}

test "each route keeps productions apart, and each role to its rights" with scenarios {
  set_time_limit(5m)

  // People work on several productions, so a designer may name any member.
  access_test.run(with_server, set_up_production, [
    :shared_input("POST /sheets/:sheet_id/crew", "name"),
  ])
}

test "no sequence of requests breaks a rule or gets a 500" (seed: request_search.Seed)
    with scenarios {
  set_time_limit(5m)
  request_search.run(with_server, seed, set_up_production)
}

// Shows `two_worlds` a consent, a withdrawal and a handover that work, for Bo to try elsewhere.
fn hand_over_and_back(bo: TestClient, ann: TestClient) {
  sheet = new_sheet(bo)
  _ = appoint(bo, sheet, "ann", "operator")
  consent(ann, sheet)
  expect hand_over(bo, sheet, "ann").status() == 200
  expect bo.delete("{sheet}/consent").status() == 204
  consent(bo, sheet)
  expect hand_over(ann, sheet, "bo").status() == 200
}

test "someone who isn't on a sheet's crew can't tell that it exists" with scenarios {
  set_time_limit(5m)
  two_worlds.run(with_server, worlds => {
    (ann, bo) = (sign_up("ann"), sign_up("bo"))
    write_show(bo, new_sheet(bo), five_cues)
    hand_over_and_back(bo, ann)
    _ = worlds.secretly(owner: ann, outsiders: [bo, anonymous()], () => {
      created = ann.post("/sheets", `{"title":"Lear"}`)
      write_show(ann, "/sheets/{created.text_at("id")}", five_cues)
      created
    })

    write_show(bo, new_sheet(bo), five_cues)
    worlds.also_get(["/sheets?limit=1"])
  })
}

test "someone who has been dismissed can't tell that the sheet has changed since" with scenarios {
  set_time_limit(5m)
  two_worlds.run(with_server, worlds => {
    (ann, bo, _) = (sign_up("ann"), sign_up("bo"), sign_up("cy"))
    sheet = new_sheet(ann)
    place = appoint(ann, sheet, "bo", "assistant")
    write_show(bo, sheet, five_cues)
    expect ann.delete(place).status() == 204
    hand_over_and_back(bo, ann)
    _ = worlds.secretly(owner: ann, outsiders: [bo], () => {
      _ = appoint(ann, sheet, "cy", "operator")
      expect ann.delete("{sheet}/cues/1?mode=cue_only").status() == 200
      ann.post("{sheet}/cues", `{"mode":"carry","label":"Surprise"}`)
    })
  })
}
