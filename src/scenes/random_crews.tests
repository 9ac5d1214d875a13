// Random runs of crew changes, consents and handovers, which have to go as a plain model says.
import json
import server/scenarios
import ../main { with_server }
import ./helpers {
  Rehearsal, appoint, consent, hand_over, id_of, new_sheet, recruit, rehearsal, roles, sign_up,
  two_cues,
}

type Person = ann | bo | cy | di
type CrewChange = handover | assistant | operator | dismissal | consent | withdrawal

// A step with no `sender` is sent by whoever is then the designer, or for consent, by `named`.
data CrewStep { sender: Person?, change: CrewChange, named: Person }
type CrewSteps = List<CrewStep> where it.size <= 20

// A plain model of a crew, which has one designer by its shape.
type Company { designer: Person, helpers: Map<Person, Text>, willing: Set<Person> }

// Returns the status that the step should get.
fn Company.take_step(edit self, sender: Person, change: CrewChange, named: Person) -> Int {
  subject = if change is :consent | :withdrawal { sender } else { named }
  if sender != @designer {
    if not @helpers.has(sender) { return 404 }
    if change is :handover | :assistant | :operator or subject != sender { return 403 }
  }

  if subject == @designer { return 409 }
  match change {
    :consent => @willing.add(sender)
    :withdrawal => _ = @willing.swap_remove(sender)
    :dismissal => {
      if @helpers.swap_remove(named) is none { return 404 }
      _ = @willing.swap_remove(named)
    }
    :assistant | :operator => @helpers[named] = change.name
    :handover => {
      if not @willing.has(named) or @helpers.swap_remove(named) is none { return 409 }
      _ = @willing.swap_remove(named)
      @helpers[sender] = "assistant"
      @designer = named
    }
  }

  if change is :handover | :assistant | :operator { 200 } else { 204 }
}

fn Company.roles(self) -> Text {
  helpers = @helpers.map((person, role) => "{person.name} {role}")
  (helpers + ["{@designer.name} designer"]).sorted().join(", ")
}

test "any run of handovers and crew changes goes as the model says, and touches no cue or entry" (
  steps: CrewSteps,
) with scenarios {
  set_time_limit(5m)
  with_server(() => {
    Rehearsal { sheet, ann, bo } = rehearsal(two_cues)
    cy = recruit(ann, sheet, "cy", "operator")
    di = sign_up("di")
    other = new_sheet(ann)
    for name in ["bo", "cy", "di"] { _ = appoint(ann, other, name, "operator") }
    ids = Person.all.map(person => id_of(ann, other, person.name))
    (people, paths) = ([ann, bo, cy, di], ["{sheet}/cues", "{sheet}/history", "{other}/crew"])
    was = paths.map(path => ann.get(path).body)

    // Both start out willing, or few runs would get as far as a handover.
    for helper in [bo, cy] { consent(helper, sheet) }
    var company = Company {
      designer: :ann,
      helpers: Map.of_pairs([(:bo, "assistant"), (:cy, "operator")]),
      willing: Set.of([Person.bo, Person.cy]),
    }

    for step in steps {
      usual = if step.change is :consent | :withdrawal { step.named } else { company.designer }
      sender = step.sender else usual
      (client, name) = (people[Int(sender)], step.named.name)
      reply = match step.change {
        :handover => hand_over(client, sheet, name)
        :consent => client.post("{sheet}/consent", "")
        :withdrawal => client.delete("{sheet}/consent")
        :dismissal => client.delete("{sheet}/crew/{ids[Int(step.named)]}")
        :assistant | :operator => {
          body = json.object().put("name", name).put("role", step.change.name).finish()
          client.post("{sheet}/crew", body)
        }
      }

      expect reply.status() == company.take_step(sender, step.change, step.named)
      designer = people[Int(company.designer)]
      expect roles(designer, sheet) == company.roles()
      expect paths.map(path => designer.get(path).body) == was
    }
  })
}
