// These tests run the real server on a simulated network, disk and clock.
import json
import server/access_test { Customer }
import server/request_search
import server/scenarios { TestClient, anonymous, start }
import server/two_worlds
import ./scenes/helpers {
  Rehearsal, appoint, consent, dim_lamp_1, drop_history, five_cues, hand_over, id_of, new_sheet,
  refusal, rehearsal, set_lamp_1, set_levels, sign_up, two_cues, undo, write_show,
}

pub fn with_server(scenario: fn()) { scenarios.run(main, scenario) }

pub fn with_settings(variables: [Str], scenario: fn()) {
  scenarios.run(main, settings: variables, scenario)
}

// The scenario has to start the server itself.
pub fn with_stopped_server(scenario: fn()) { scenarios.run(main, autostart: false, scenario) }

pub fn saved_files() -> Map<Text, List<u8>> {
  scenarios.main_host().edit_disk(disk => copy disk.files)
}

// Counts the rows of cues, even any that no route would show. The server is stopped meanwhile.
pub fn saved_cue_count() -> Int {
  scenarios.kill()
  count = scenarios.main_host().run_function(() => {
    opened = saved_state_disk.open_in(database, "data") catch _ { panic("the data doesn't open") }
    with saved_state.Store = take opened { database.state().cues.size() }
  })

  start([])
  count
}

test "a safeguard that's misspelled or misplaced stops the write" with scenarios {
  with_server(() => {
    Rehearsal { sheet, ann, bo, .. } = rehearsal(two_cues)
    expect set_lamp_1(bo, sheet, 80).status() == 200
    for (method, path, body) in [
      ("DELETE", "/cues/1?mode=carry&seenRevision=2", ""),
      ("PATCH", "/cues/1?seen_revision=2", dim_lamp_1),
      ("POST", "/cues?before=1", dim_lamp_1),
      ("DELETE", "?cue=1", ""),
      ("DELETE", "/cues/1?mode=carry", `{"seen_revision":2}`),
      ("POST", "/history/3/undo", `{"seen_revision":2}`),
      ("DELETE", "/history?thru=1", ""),
    ] {
      expect refusal(ann.call(method, "{sheet}{path}", body)) == "400 unknown_name"
    }

    expect ann.get("{sheet}/cues?x=1").int_at("revision") == 3
    for query in ["mode=carry&seen_revision=2", "&mode=carry&seen%5Frevision=2&"] {
      expect refusal(ann.delete("{sheet}/cues/1?{query}")) == "409 edit_conflict"
    }

    expect ann.post("{sheet}/history/3/undo", `{}`).status() == 200
  })
}

// A request that's accepted. Its query has every name that its route takes.
data Write { method: Text, route: Text, query: Text = "", body: Text = "" }

const writes = [
  Write { method: "POST", route: "/sheets", body: `{"title":"Lear"}` },
  Write { method: "DELETE", route: "/sheets/:sheet_id" },
  Write {
    method: "POST",
    route: "/sheets/:sheet_id/crew",
    body: `{"name":"di","role":"operator"}`,
  },
  Write { method: "DELETE", route: "/sheets/:sheet_id/crew/:member_id" },
  Write { method: "POST", route: "/sheets/:sheet_id/designer", body: `{"name":"bo"}` },
  Write { method: "POST", route: "/sheets/:sheet_id/consent" },
  Write { method: "DELETE", route: "/sheets/:sheet_id/consent" },
  Write { method: "POST", route: "/sheets/:sheet_id/cues", body: dim_lamp_1 },
  Write { method: "PATCH", route: "/sheets/:sheet_id/cues/:cue_id", body: dim_lamp_1 },
  Write {
    method: "DELETE",
    route: "/sheets/:sheet_id/cues/:cue_id",
    query: "mode=carry&seen_revision=2",
  },
  Write { method: "POST", route: "/sheets/:sheet_id/cues/:cue_id/move", body: `{"before":1}` },
  Write { method: "POST", route: "/sheets/:sheet_id/history/:revision/undo" },
  Write { method: "DELETE", route: "/sheets/:sheet_id/history", query: "through=1" },
]

test "that list has every write at or under /sheets" with scenarios {
  with_server(() => {
    served = scenarios.served_routes().filter(((method, route)) => {
      method is not "GET" | "HEAD" and route.starts_with("/sheets")
    })

    expect served.sorted() == writes.map(write => (write.method, write.route)).sorted()
  })
}

// Each is taken by another route, is nearly a name that's taken, or is hardly a name at all.
const stray_params = [
  "mode=carry", "seen_revision=2", "through=1", "before=1", "title=Lear", "sheet_id=1", "since=1",
  "Mode=carry", "seen_revision[]=2", "seen_revision+=2", "x", "x=", "=2", "%ff=2", "?mode=carry",
]

test "no write is carried out with part of its query or its body ignored" with scenarios {
  set_time_limit(5m)
  (write, nothing) = (each(writes), each("", `{}`, " \{ }\n"))
  with_server(() => {
    Rehearsal { sheet, ann, bo, .. } = rehearsal(two_cues)
    consent(bo, sheet)
    sender = if write.route.ends_with("/consent") { bo } else { ann }
    path = write.route
      .replace("/sheets/:sheet_id", sheet)
      .replace(":member_id", id_of(ann, sheet, "cy"))
      .replace(":cue_id", "2")
      .replace(":revision", "2")
    (target, files) = ("{path}?{write.query}", saved_files())

    for stray in stray_params.filter(param => not write.query.split('&').has(param)) {
      for query in ["{write.query}&{stray}", "{stray}&{write.query}"] {
        expect refusal(sender.call(write.method, "{path}?{query}", write.body))
          == "400 unknown_name"
      }
    }

    stray_field = if write.body == "" { `{"x":1}` } else { `{"x":1,` + write.body[1..] }
    expect refusal(sender.call(write.method, target, stray_field)) == "400 unknown_name"
    for body in ["x=1", "[]", "null", " ", `{}{"x":1}`] {
      for body_type in [scenarios.BodyType.json, :form, :text] {
        expect sender.call(write.method, target, body, body_type).status() == 400
      }
    }

    expect saved_files() == files
    accepted =
      sender.call(write.method, target, if write.body == "" { nothing } else { write.body })
    expect accepted.status() is 200 | 201 | 204
  })
}

// A production with a person in each role, and a spare assistant who can be dismissed.
fn set_up_production(name: Str) -> Customer {
  designer = sign_up(name)
  (assistant, operator, spare) =
    (sign_up("{name}_assistant"), sign_up("{name}_operator"), sign_up("{name}_spare"))
  sheet = "/sheets/{designer.post("/sheets", json.object().put("title", "A play by {name}").finish()).text_at("id")}"
  _ = appoint(designer, sheet, "{name}_assistant", "assistant")
  _ = appoint(designer, sheet, "{name}_operator", "operator")
  spare_place = appoint(designer, sheet, "{name}_spare", "assistant")
  write_show(designer, sheet, five_cues)
  _ = designer.patch("{sheet}/cues/2", `{"mode":"cue_only","levels":{"1":10,"2":20}}`)
  _ = set_levels(designer, sheet, 1, `{"1":50,"2":30}`, seen: `{"1":50,"2":30}`)
  _ = assistant.patch(
    "{sheet}/cues/1",
    json.object().put("mode", "carry").put("label", "A cue by {name}").finish(),
  )
  _ = undo(assistant, sheet, 7)
  _ = drop_history(designer, sheet, 1)
  for member in [spare, assistant, operator] { consent(member, sheet) }
  _ = operator.delete("{sheet}/consent")

  // It's another sheet that's handed over, so that everyone keeps their role on the first.
  tour = new_sheet(designer)
  heir = sign_up("{name}_heir")
  _ = appoint(designer, tour, "{name}_heir", "operator")
  consent(heir, tour)
  _ = hand_over(designer, tour, "{name}_heir")
  Customer {
    people: [designer, assistant, operator],
    leavers: [(spare, designer.new_request("DELETE", spare_place, ""))],
    refused: [
      (operator, "POST PATCH DELETE /sheets/:sheet_id/* except /sheets/:sheet_id/consent"),
      (assistant, "POST DELETE /sheets/:sheet_id/crew/*"),
      (assistant, "POST /sheets/:sheet_id/designer"),
      (assistant, "DELETE /sheets/:sheet_id/history"),
      (assistant, "DELETE /sheets/:sheet_id"),
    ],
  }
}

test "each route keeps productions apart, and each role to its rights" with scenarios {
  set_time_limit(5m)

  // People work on several productions, so a designer may name any member.
  access_test.run(with_server, set_up_production, [
    :shared_input("POST /sheets/:sheet_id/crew", "name"),
  ])
}

// Shows `two_worlds` a consent, a withdrawal and a handover that work, for Bo to try elsewhere.
fn hand_over_and_back(bo: TestClient, ann: TestClient) {
  sheet = new_sheet(bo)
  _ = appoint(bo, sheet, "ann", "operator")
  consent(ann, sheet)
  expect hand_over(bo, sheet, "ann").status() == 200
  expect bo.delete("{sheet}/consent").status() == 204
  consent(bo, sheet)
  expect hand_over(ann, sheet, "bo").status() == 200
}

test "someone who isn't on a sheet's crew can't tell that it exists" with scenarios {
  set_time_limit(5m)
  two_worlds.run(with_server, worlds => {
    (ann, bo) = (sign_up("ann"), sign_up("bo"))
    write_show(bo, new_sheet(bo), five_cues)
    hand_over_and_back(bo, ann)
    _ = worlds.secretly(owner: ann, outsiders: [bo, anonymous()], () => {
      created = ann.post("/sheets", `{"title":"Lear"}`)
      write_show(ann, "/sheets/{created.text_at("id")}", five_cues)
      created
    })

    write_show(bo, new_sheet(bo), five_cues)
    worlds.also_get(["/sheets?limit=1"])
  })
}

test "someone who has been dismissed can't tell that the sheet has changed since" with scenarios {
  set_time_limit(5m)
  two_worlds.run(with_server, worlds => {
    (ann, bo, _) = (sign_up("ann"), sign_up("bo"), sign_up("cy"))
    sheet = new_sheet(ann)
    place = appoint(ann, sheet, "bo", "assistant")
    write_show(bo, sheet, five_cues)
    expect ann.delete(place).status() == 204
    hand_over_and_back(bo, ann)
    _ = worlds.secretly(owner: ann, outsiders: [bo], () => {
      _ = appoint(ann, sheet, "cy", "operator")
      expect ann.delete("{sheet}/cues/1?mode=cue_only").status() == 200
      ann.post("{sheet}/cues", `{"mode":"carry","label":"Surprise"}`)
    })
  })
}

test "no sequence of requests breaks a rule or gets a 500" (seed: request_search.Seed)
    with scenarios {
  set_time_limit(5m)
  request_search.run(with_server, seed, set_up_production)
}
