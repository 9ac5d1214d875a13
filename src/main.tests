// These tests run the real server on a simulated network, disk and clock.
import json
import tasks
import server/access_test { Customer }
import server/request_search
import server/scenarios { TestClient, anonymous, start }
import server/two_worlds
import ./scenes/helpers {
  Colleague, Rehearsal, ann_designs, appoint, bo_designs, consent, cy_designs, dim_lamp_1, dismiss,
  drop_history, expect_no_consent, five_cues, hand_over, id_of, new_sheet, refusal, rehearsal,
  roles, set_lamp_1, set_levels, sign_up, two_cues, undo, write_show,
}

pub fn with_server(scenario: fn()) { scenarios.run(main, scenario) }

pub fn with_settings(variables: [Str], scenario: fn()) {
  scenarios.run(main, settings: variables, scenario)
}

// The scenario has to start the server itself.
pub fn with_stopped_server(scenario: fn()) { scenarios.run(main, autostart: false, scenario) }

pub fn saved_files() -> Map<Text, List<u8>> {
  scenarios.main_host().edit_disk(disk => copy disk.files)
}

// Counts the rows of cues, even any that no route would show. The server is stopped meanwhile.
pub fn saved_cue_count() -> Int {
  scenarios.kill()
  count = scenarios.main_host().run_function(() => {
    opened = saved_state_disk.open_in(database, "data") catch _ { panic("the data doesn't open") }
    with saved_state.Store = take opened { database.state().cues.size() }
  })

  start([])
  count
}

test "a safeguard that's misspelled or misplaced stops the write" with scenarios {
  with_server(() => {
    Rehearsal { sheet, ann, bo, .. } = rehearsal(two_cues)
    expect set_lamp_1(bo, sheet, 80).status() == 200
    for (method, path, body) in [
      ("DELETE", "/cues/1?mode=carry&seenRevision=2", ""),
      ("PATCH", "/cues/1?seen_revision=2", dim_lamp_1),
      ("POST", "/cues?before=1", dim_lamp_1),
      ("DELETE", "?cue=1", ""),
      ("DELETE", "/cues/1?mode=carry", `{"seen_revision":2}`),
      ("POST", "/history/3/undo", `{"seen_revision":2}`),
      ("DELETE", "/history?thru=1", ""),
    ] {
      expect refusal(ann.call(method, "{sheet}{path}", body)) == "400 unknown_name"
    }

    expect ann.get("{sheet}/cues?x=1").int_at("revision") == 3
    for query in ["mode=carry&seen_revision=2", "&mode=carry&seen%5Frevision=2&"] {
      expect refusal(ann.delete("{sheet}/cues/1?{query}")) == "409 edit_conflict"
    }

    expect ann.post("{sheet}/history/3/undo", `{}`).status() == 200
  })
}

// A request that's accepted. Its query has every name that its route takes.
data Write { method: Text, route: Text, query: Text = "", body: Text = "" }

const writes = [
  Write { method: "POST", route: "/sheets", body: `{"title":"Lear"}` },
  Write { method: "DELETE", route: "/sheets/:sheet_id" },
  Write {
    method: "POST",
    route: "/sheets/:sheet_id/crew",
    body: `{"name":"di","role":"operator"}`,
  },
  Write { method: "DELETE", route: "/sheets/:sheet_id/crew/:member_id" },
  Write { method: "POST", route: "/sheets/:sheet_id/designer", body: `{"name":"bo"}` },
  Write { method: "POST", route: "/sheets/:sheet_id/consent" },
  Write { method: "DELETE", route: "/sheets/:sheet_id/consent" },
  Write { method: "POST", route: "/sheets/:sheet_id/cues", body: dim_lamp_1 },
  Write { method: "PATCH", route: "/sheets/:sheet_id/cues/:cue_id", body: dim_lamp_1 },
  Write {
    method: "DELETE",
    route: "/sheets/:sheet_id/cues/:cue_id",
    query: "mode=carry&seen_revision=2",
  },
  Write { method: "POST", route: "/sheets/:sheet_id/cues/:cue_id/move", body: `{"before":1}` },
  Write { method: "POST", route: "/sheets/:sheet_id/history/:revision/undo" },
  Write { method: "DELETE", route: "/sheets/:sheet_id/history", query: "through=1" },
]

test "that list has every write at or under /sheets" with scenarios {
  with_server(() => {
    served = scenarios.served_routes().filter(((method, route)) => {
      method is not "GET" | "HEAD" and route.starts_with("/sheets")
    })

    expect served.sorted() == writes.map(write => (write.method, write.route)).sorted()
  })
}

// Each is taken by another route, is nearly a name that's taken, or is hardly a name at all.
const stray_params = [
  "mode=carry", "seen_revision=2", "through=1", "before=1", "title=Lear", "sheet_id=1", "since=1",
  "Mode=carry", "seen_revision[]=2", "seen_revision+=2", "x", "x=", "=2", "%ff=2", "?mode=carry",
]

test "no write is carried out with part of its query or its body ignored" with scenarios {
  set_time_limit(5m)
  (write, nothing) = (each(writes), each("", `{}`, " \{ }\n"))
  with_server(() => {
    Rehearsal { sheet, ann, bo, .. } = rehearsal(two_cues)
    consent(bo, sheet)
    sender = if write.route.ends_with("/consent") { bo } else { ann }
    path = write.route
      .replace("/sheets/:sheet_id", sheet)
      .replace(":member_id", id_of(ann, sheet, "cy"))
      .replace(":cue_id", "2")
      .replace(":revision", "2")
    (target, files) = ("{path}?{write.query}", saved_files())

    for stray in stray_params.filter(param => not write.query.split('&').has(param)) {
      for query in ["{write.query}&{stray}", "{stray}&{write.query}"] {
        expect refusal(sender.call(write.method, "{path}?{query}", write.body))
          == "400 unknown_name"
      }
    }

    stray_field = if write.body == "" { `{"x":1}` } else { `{"x":1,` + write.body[1..] }
    expect refusal(sender.call(write.method, target, stray_field)) == "400 unknown_name"
    for body in ["x=1", "[]", "null", " ", `{}{"x":1}`] {
      for body_type in [scenarios.BodyType.json, :form, :text] {
        expect sender.call(write.method, target, body, body_type).status() == 400
      }
    }

    expect saved_files() == files
    accepted =
      sender.call(write.method, target, if write.body == "" { nothing } else { write.body })
    expect accepted.status() is 200 | 201 | 204
  })
}

test "a handover changes two roles and nothing else, and outlasts a restart" with scenarios {
  restarts = each(false, true)
  with_server(() => {
    Rehearsal { sheet, ann, bo, cy, .. } = rehearsal(two_cues)
    consent(bo, sheet)
    paths = ["{sheet}/cues", "{sheet}/history"]
    was = paths.map(path => cy.get(path).body)
    heir = Colleague { id: id_of(ann, sheet, "bo"), name: "bo", role: "designer" }
    reply = hand_over(ann, sheet, "bo")
    expect reply.status() == 200 and reply.body == json.encode(heir)
    if restarts { start([]) }

    expect roles(cy, sheet) == bo_designs
    for (member, role) in [(ann, "assistant"), (bo, "designer"), (cy, "operator")] {
      listed = member.get("/sheets")
      expect sheet == "/sheets/{listed.text_at("sheets.0.id")}"
      expect listed.text_at("sheets.0.title") == "Hamlet"
        and listed.text_at("sheets.0.role") == role
    }

    expect paths.map(path => cy.get(path).body) == was
    expect cy.get("{sheet}/cues").int_at("revision") == 2
  })
}

test "the former designer has an assistant's rights, and the new one a designer's" with scenarios {
  with_server(() => {
    Rehearsal { sheet, ann, bo, .. } = rehearsal(two_cues)
    consent(bo, sheet)
    add_di = `{"name":"di","role":"operator"}`
    expect hand_over(ann, sheet, "bo").status() == 200
    expect ann.delete(sheet).status() == 403 and ann.post("{sheet}/crew", add_di).status() == 403
    expect dismiss(ann, sheet, "cy").status() == 403
    expect hand_over(ann, sheet, "cy").status() == 403
    expect ann.patch("{sheet}/cues/1", `{"mode":"carry","label":"Dusk"}`).int_at("revision") == 3

    expect undo(bo, sheet, 2).status() == 200
    expect bo.post("{sheet}/crew", add_di).status() == 200
    expect refusal(dismiss(bo, sheet, "bo")) == "409 is_designer"
  })
}

test "the former designer can leave, and keeps their other sheets" with scenarios {
  with_server(() => {
    Rehearsal { sheet, ann, bo, .. } = rehearsal(two_cues)
    consent(bo, sheet)
    other = new_sheet(ann)
    _ = appoint(ann, other, "bo", "assistant")
    expect hand_over(ann, sheet, "bo").status() == 200
    expect dismiss(ann, sheet, "ann").status() == 204
    expect ann.get("{sheet}/cues").status() == 404 and bo.delete(sheet).status() == 204
    expect roles(ann, other) == "ann designer, bo assistant"
  })
}

test "an operator can be handed a sheet, and hand it back" with scenarios {
  with_server(() => {
    Rehearsal { sheet, ann, cy, .. } = rehearsal(two_cues)
    consent(cy, sheet)
    expect hand_over(ann, sheet, "cy").status() == 200
    expect cy.post("{sheet}/cues", `{"mode":"carry"}`).status() == 201
    consent(ann, sheet)
    expect hand_over(cy, sheet, "ann").status() == 200
    expect roles(ann, sheet) == "ann designer, bo assistant, cy assistant"
  })
}

test "only the designer can hand a sheet over, and only to another of its crew" with scenarios {
  with_server(() => {
    Rehearsal { sheet, ann, bo, cy, di } = rehearsal(two_cues)
    for name in ["ann", "bo", "cy", "di", "nobody", ""] {
      expect [bo, cy, di].map(sender => hand_over(sender, sheet, name).status()) == [403, 403, 404]
    }

    expect refusal(hand_over(ann, sheet, "di")) == "409 not_on_crew"
    expect refusal(hand_over(ann, sheet, "ann")) == "409 is_designer"
    expect refusal(hand_over(ann, sheet, "nobody")) == "422 no_such_member"
    expect ann.post("{sheet}/designer", `{}`).status() == 400
    expect ann.post("{sheet}/crew", `{"name":"bo","role":"designer"}`).status() == 400
    expect roles(ann, sheet) == ann_designs
  })
}

test "a handover needs its receiver's own consent, for that sheet, and still standing"
    with scenarios {
  with_server(() => {
    Rehearsal { sheet, ann, bo, cy, di } = rehearsal(two_cues)
    expect_no_consent(ann, sheet, "bo")
    consent(cy, sheet)
    expect_no_consent(ann, sheet, "bo")

    other = new_sheet(ann)
    _ = appoint(ann, other, "bo", "assistant")
    consent(bo, other)
    expect_no_consent(ann, sheet, "bo")

    for _ in 0..2 { consent(bo, sheet) }
    for _ in 0..2 { expect bo.delete("{sheet}/consent").status() == 204 }
    expect_no_consent(ann, sheet, "bo")

    for remover in [bo, ann] {
      consent(bo, sheet)
      expect dismiss(remover, sheet, "bo").status() == 204
      _ = appoint(ann, sheet, "bo", "assistant")
      expect_no_consent(ann, sheet, "bo")
    }

    for method in ["POST", "DELETE"] {
      expect refusal(ann.call(method, "{sheet}/consent", "")) == "409 is_designer"
      expect di.call(method, "{sheet}/consent", "").status() == 404
    }

    expect refusal(hand_over(ann, sheet, "di")) == "409 not_on_crew"
  })
}

test "consent outlasts a change of role and a restart, but not a handover" with scenarios {
  with_server(() => {
    Rehearsal { sheet, ann, bo, .. } = rehearsal(two_cues)
    consent(bo, sheet)
    _ = appoint(ann, sheet, "bo", "operator")
    start([])
    expect hand_over(ann, sheet, "bo").status() == 200
    expect_no_consent(bo, sheet, "ann")
    consent(ann, sheet)
    expect hand_over(bo, sheet, "ann").status() == 200
    expect_no_consent(ann, sheet, "bo")
  })
}

test "of a simultaneous handover and withdrawal of consent, just one is accepted" with scenarios {
  with_server(() => {
    Rehearsal { sheet, ann, bo, .. } = rehearsal(two_cues)
    consent(bo, sheet)
    calls = [
      ann.new_request("POST", "{sheet}/designer", `{"name":"bo"}`),
      bo.new_request("DELETE", "{sheet}/consent", ""),
    ]

    statuses = simulate(only: [], () => tasks.map_index(2, i => calls[i].send().status()))
    expect statuses == [200, 409] or statuses == [409, 204]
    expect roles(ann, sheet) == if statuses[0] == 200 { bo_designs } else { ann_designs }
  })
}

test "a handover reads a name as adding someone to the crew does" with scenarios {
  (typed, name) = each(("BO", "bo"), (" bo ", "bo"), ("Eve@Example.com", "eve@example.com"))
  with_server(() => {
    Rehearsal { sheet, ann, bo, .. } = rehearsal(two_cues)
    eve = sign_up("eve@example.com")
    place = appoint(ann, sheet, typed, "operator")
    consent(if name == "bo" { bo } else { eve }, sheet)
    expect refusal(hand_over(ann, sheet, "ANN")) == "409 is_designer"
    reply = hand_over(ann, sheet, typed)
    expect place == "{sheet}/crew/{reply.text_at("id")}" and reply.text_at("name") == name
  })
}

test "of simultaneous handovers, just one is accepted" with scenarios {
  with_server(() => {
    Rehearsal { sheet, ann, bo, cy, .. } = rehearsal(two_cues)
    for heir in [bo, cy] { consent(heir, sheet) }
    statuses = simulate(
      only: [],
      () => tasks.map_index(2, i => hand_over(ann, sheet, ["bo", "cy"][i]).status()),
    )
    expect statuses == [200, 403] or statuses == [403, 200]
    expect roles(ann, sheet) == if statuses[0] == 200 { bo_designs } else { cy_designs }
  })
}

test "a handover can't give its new designer more than 100 sheets, and frees a place for the former"
    with scenarios {
  with_server(() => {
    Rehearsal { sheet, ann, bo, .. } = rehearsal(two_cues)
    consent(bo, sheet)
    spare = new_sheet(bo)
    for _ in 1..100 { _ = (new_sheet(ann), new_sheet(bo)) }
    refused = hand_over(ann, sheet, "bo")
    expect refused.status() == 409 and refused.contains("100 sheets")
    expect roles(ann, sheet) == ann_designs

    expect bo.delete(spare).status() == 204 and hand_over(ann, sheet, "bo").status() == 200
    expect bo.post("/sheets", `{"title":"One more"}`).status() == 409
    expect ann.post("/sheets", `{"title":"One more"}`).status() == 201
  })
}

test "a member's 100 sheets can't be used up by handing them sheets unasked" with scenarios {
  with_server(() => {
    (di, bo) = (sign_up("di"), sign_up("bo"))
    paths = List.filled_by(100, _ => new_sheet(di))
    for sheet in paths {
      _ = appoint(di, sheet, "bo", "assistant")
      expect_no_consent(di, sheet, "bo")
    }

    for _ in 0..100 {
      expect bo.post("/sheets", `{"title":"My own"}`).status() == 201
    }

    expect_no_consent(di, paths[0], "bo")
    consent(bo, paths[0])
    expect refusal(hand_over(di, paths[0], "bo")) == "409 conflict"
  })
}

test "of simultaneous handovers to someone with room for one sheet, just one is accepted"
    with scenarios {
  set_time_limit(5m)
  with_server(() => {
    (designers, bo) = ([sign_up("ann"), sign_up("cy")], sign_up("bo"))
    paths = designers.map(designer => new_sheet(designer))
    for i in 0..2 { _ = appoint(designers[i], paths[i], "bo", "operator") }
    for path in paths { consent(bo, path) }
    for _ in 0..99 { _ = new_sheet(bo) }
    statuses = simulate(only: [], () => tasks.map_index(2, i => {
      hand_over(designers[i], paths[i], "bo").status()
    }))

    expect statuses.sorted() == [200, 409]
    expect bo.get("/sheets?limit=200").body.count(`"designer"`) == 100
  })
}

test "a sheet keeps a designer if it's handed to someone just as they leave" with scenarios {
  with_server(() => {
    Rehearsal { sheet, ann, bo, .. } = rehearsal(two_cues)
    consent(bo, sheet)
    calls = [
      ann.new_request("POST", "{sheet}/designer", `{"name":"bo"}`),
      bo.new_request("DELETE", "{sheet}/crew/{id_of(bo, sheet, "bo")}", ""),
    ]

    statuses = simulate(only: [], () => tasks.map_index(2, i => calls[i].send().status()))
    expect statuses == [200, 409] or statuses == [409, 204]
    expect roles(ann, sheet)
      == if statuses[0] == 200 { bo_designs } else { "ann designer, cy operator" }
  })
}

test "whatever fails, a handover is saved whole or not at all, and can be retried" with scenarios {
  set_time_limit(5m)
  with_server(() => {
    Rehearsal { sheet, ann, bo, .. } = rehearsal(two_cues)
    consent(bo, sheet)
    keyed = ann.with_header("idempotency-key", "handover")
    reply = simulate(() => hand_over(keyed, sheet, "bo"))
    saved = roles(ann, sheet)
    expect saved == bo_designs or (saved == ann_designs and reply.end is not :status(200))
    expect hand_over(keyed, sheet, "bo").status() == 200 and roles(ann, sheet) == bo_designs
  })
}

type Person = ann | bo | cy | di
type CrewChange = handover | assistant | operator | dismissal | consent | withdrawal

// A step with no `sender` is sent by whoever is then the designer, or for consent, by `named`.
data CrewStep { sender: Person?, change: CrewChange, named: Person }
type CrewSteps = List<CrewStep> where it.size <= 20

// A plain model of a crew, which has one designer by its shape.
type Company { designer: Person, helpers: Map<Person, Text>, willing: Set<Person> }

// Returns the status that the step should get.
fn Company.take_step(edit self, sender: Person, change: CrewChange, named: Person) -> Int {
  subject = if change is :consent | :withdrawal { sender } else { named }
  if sender != @designer {
    if not @helpers.has(sender) { return 404 }
    if change is :handover | :assistant | :operator or subject != sender { return 403 }
  }

  if subject == @designer { return 409 }
  match change {
    :consent => @willing.add(sender)
    :withdrawal => _ = @willing.swap_remove(sender)
    :dismissal => {
      if @helpers.swap_remove(named) is none { return 404 }
      _ = @willing.swap_remove(named)
    }
    :assistant | :operator => @helpers[named] = change.name
    :handover => {
      if not @willing.has(named) or @helpers.swap_remove(named) is none { return 409 }
      _ = @willing.swap_remove(named)
      @helpers[sender] = "assistant"
      @designer = named
    }
  }

  if change is :handover | :assistant | :operator { 200 } else { 204 }
}

fn Company.roles(self) -> Text {
  helpers = @helpers.map((person, role) => "{person.name} {role}")
  (helpers + ["{@designer.name} designer"]).sorted().join(", ")
}

test "any run of handovers and crew changes goes as the model says, and touches no cue or entry" (
  steps: CrewSteps,
) with scenarios {
  set_time_limit(5m)
  with_server(() => {
    Rehearsal { sheet, ann, bo, cy, di } = rehearsal(two_cues)
    other = new_sheet(ann)
    for name in ["bo", "cy", "di"] { _ = appoint(ann, other, name, "operator") }
    ids = Person.all.map(person => id_of(ann, other, person.name))
    (people, paths) = ([ann, bo, cy, di], ["{sheet}/cues", "{sheet}/history", "{other}/crew"])
    was = paths.map(path => ann.get(path).body)

    // Both start out willing, or few runs would get as far as a handover.
    for helper in [bo, cy] { consent(helper, sheet) }
    var company = Company {
      designer: :ann,
      helpers: Map.of_pairs([(:bo, "assistant"), (:cy, "operator")]),
      willing: Set.of([Person.bo, Person.cy]),
    }

    for step in steps {
      usual = if step.change is :consent | :withdrawal { step.named } else { company.designer }
      sender = step.sender else usual
      (client, name) = (people[Int(sender)], step.named.name)
      reply = match step.change {
        :handover => hand_over(client, sheet, name)
        :consent => client.post("{sheet}/consent", "")
        :withdrawal => client.delete("{sheet}/consent")
        :dismissal => client.delete("{sheet}/crew/{ids[Int(step.named)]}")
        :assistant | :operator => {
          body = json.object().put("name", name).put("role", step.change.name).finish()
          client.post("{sheet}/crew", body)
        }
      }

      expect reply.status() == company.take_step(sender, step.change, step.named)
      designer = people[Int(company.designer)]
      expect roles(designer, sheet) == company.roles()
      expect paths.map(path => designer.get(path).body) == was
    }
  })
}

// A production with a person in each role, and a spare assistant who can be dismissed.
fn set_up_production(name: Str) -> Customer {
  designer = sign_up(name)
  (assistant, operator, spare) =
    (sign_up("{name}_assistant"), sign_up("{name}_operator"), sign_up("{name}_spare"))
  sheet = "/sheets/{designer.post("/sheets", json.object().put("title", "A play by {name}").finish()).text_at("id")}"
  _ = appoint(designer, sheet, "{name}_assistant", "assistant")
  _ = appoint(designer, sheet, "{name}_operator", "operator")
  spare_place = appoint(designer, sheet, "{name}_spare", "assistant")
  write_show(designer, sheet, five_cues)
  _ = designer.patch("{sheet}/cues/2", `{"mode":"cue_only","levels":{"1":10,"2":20}}`)
  _ = set_levels(designer, sheet, 1, `{"1":50,"2":30}`, seen: `{"1":50,"2":30}`)
  _ = assistant.patch(
    "{sheet}/cues/1",
    json.object().put("mode", "carry").put("label", "A cue by {name}").finish(),
  )
  _ = undo(assistant, sheet, 7)
  _ = drop_history(designer, sheet, 1)
  for member in [spare, assistant, operator] { consent(member, sheet) }
  _ = operator.delete("{sheet}/consent")

  // It's another sheet that's handed over, so that everyone keeps their role on the first.
  tour = new_sheet(designer)
  heir = sign_up("{name}_heir")
  _ = appoint(designer, tour, "{name}_heir", "operator")
  consent(heir, tour)
  _ = hand_over(designer, tour, "{name}_heir")
  Customer {
    people: [designer, assistant, operator],
    leavers: [(spare, designer.new_request("DELETE", spare_place, ""))],
    refused: [
      (operator, "POST PATCH DELETE /sheets/:sheet_id/* except /sheets/:sheet_id/consent"),
      (assistant, "POST DELETE /sheets/:sheet_id/crew/*"),
      (assistant, "POST /sheets/:sheet_id/designer"),
      (assistant, "DELETE /sheets/:sheet_id/history"),
      (assistant, "DELETE /sheets/:sheet_id"),
    ],
  }
}

test "each route keeps productions apart, and each role to its rights" with scenarios {
  set_time_limit(5m)

  // People work on several productions, so a designer may name any member.
  access_test.run(with_server, set_up_production, [
    :shared_input("POST /sheets/:sheet_id/crew", "name"),
  ])
}

// Shows `two_worlds` a consent, a withdrawal and a handover that work, for Bo to try elsewhere.
fn hand_over_and_back(bo: TestClient, ann: TestClient) {
  sheet = new_sheet(bo)
  _ = appoint(bo, sheet, "ann", "operator")
  consent(ann, sheet)
  expect hand_over(bo, sheet, "ann").status() == 200
  expect bo.delete("{sheet}/consent").status() == 204
  consent(bo, sheet)
  expect hand_over(ann, sheet, "bo").status() == 200
}

test "someone who isn't on a sheet's crew can't tell that it exists" with scenarios {
  set_time_limit(5m)
  two_worlds.run(with_server, worlds => {
    (ann, bo) = (sign_up("ann"), sign_up("bo"))
    write_show(bo, new_sheet(bo), five_cues)
    hand_over_and_back(bo, ann)
    _ = worlds.secretly(owner: ann, outsiders: [bo, anonymous()], () => {
      created = ann.post("/sheets", `{"title":"Lear"}`)
      write_show(ann, "/sheets/{created.text_at("id")}", five_cues)
      created
    })

    write_show(bo, new_sheet(bo), five_cues)
    worlds.also_get(["/sheets?limit=1"])
  })
}

test "someone who has been dismissed can't tell that the sheet has changed since" with scenarios {
  set_time_limit(5m)
  two_worlds.run(with_server, worlds => {
    (ann, bo, _) = (sign_up("ann"), sign_up("bo"), sign_up("cy"))
    sheet = new_sheet(ann)
    place = appoint(ann, sheet, "bo", "assistant")
    write_show(bo, sheet, five_cues)
    expect ann.delete(place).status() == 204
    hand_over_and_back(bo, ann)
    _ = worlds.secretly(owner: ann, outsiders: [bo], () => {
      _ = appoint(ann, sheet, "cy", "operator")
      expect ann.delete("{sheet}/cues/1?mode=cue_only").status() == 200
      ann.post("{sheet}/cues", `{"mode":"carry","label":"Surprise"}`)
    })
  })
}

test "no sequence of requests breaks a rule or gets a 500" (seed: request_search.Seed)
    with scenarios {
  set_time_limit(5m)
  request_search.run(with_server, seed, set_up_production)
}
