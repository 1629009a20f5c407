// Plays a story's steps on the real server, so that each fact has to get from a request, through
// the store, to a decision and into a reply.
import json { Json }
import server/scenarios { power_loss, start, wait }
import /src/steps { add_editors, put_contract, put_policy, team, try_library, with_key }
import ./stories { Step, Story, date }
import ./worlds { names }

pub fn play(story: Story, step: Step, is_refused: Bool = false) {
  match step {
    :set_up => {
      put_contract(json.encode(story.contract))
      put_policy(json.encode(story.world.policy))
    }
    :midnight => wait(24h, jumps: 2)
    :hand_over(library, since, people) => {
      maintainers: List<Text> = people.map(it => "{names[it]}")
      reply = try_library("library-{library}", maintainers, "{date(since)}")
      expect reply.status() == if is_refused { 409 } else { 204 }
    }
    :load(through, rows) => {
      var file = "person,date,known_on\n"
      for row in rows {
        known_on = row.known_on.map(day => "{date(day)}") else ""
        file += "{names[row.person]},{date(row.day)},{known_on}\n"
      }

      expect team().post("/activity?through={date(through)}", file, :text).status() == 200
    }
    :join(person) => add_editors("{date(story.world.since[person])}", [names[person]])
    :come_to_edit(person) => if is_viewer(person) { play(story, :ask(person)) }
    :ask(person) => expect team().post("/people/{names[person]}/license", "").status() == 200
    :hand_back(person) => {
      // Whoever can't see themselves, as a leaver can't, is refused in the same way.
      client = with_key(names[person])
      me = client.get("/me")
      is_needed = me.status() == 200 and me.json_at("is_only_editor") == "true"
      expect client.delete("/me/license").status() == if is_needed { 409 } else { me.status() }
    }
    :change_policy(policy) => put_policy(json.encode(policy))
    :power_cut => {
      power_loss()
      start([])
    }
    :record_absence(person, known_on, absence) => {
      path = "/people/{names[person]}/absence"
      reply = if absence is some(it) {
        body = json.object().put("from", date(it.from)).put("known_on", date(known_on))
        team().put(path, body.put("back_on", it.back_on.map(day => date(day))).finish())
      } else {
        team().delete("{path}?known_on={date(known_on)}")
      }

      expect reply.status() == if is_refused { 409 } else { 204 }
    }
  }
}

pub data PersonView {
  id: Text,
  role: Text,
  idle_days: Int,
  is_only_editor: Bool,
  is_away: Bool,
  downgrade_on: Text?,
}

data People is Json { people: List<PersonView> }

pub fn people() -> List<PersonView> { json.decode<People>(team().get("/people").body).people }

pub fn is_viewer(person: Int) -> Bool {
  people().any(it => it.id == names[person] and it.role == "viewer")
}
