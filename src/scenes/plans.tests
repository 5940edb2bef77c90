// Reading and saving a coach's own plan.
import json
import server/scenarios
import ../game/pattern_names { plan_naming }
import ../game/pattern { Label }
import ../game/plan { Plan, house_plan, playing_only }
import ../main { with_server }
import ./helpers { found_league, one_two, path_of, save_plan, sign_up }

test "a coach starts with the house plan, and writes her own" with scenarios {
  with_server(() => {
    ann = sign_up("ann")
    path = path_of(found_league(ann))
    expect json.decode<Plan>(ann.get("{path}/plan").body) == house_plan()

    expect save_plan(ann, path, playing_only(one_two)).status() == 204
    expect ann.get("{path}/plan").text_at("patterns.0.steps.1") == "fixo runs to d6"

    unplayable = json.encode(playing_only(one_two)).replace("fixo shoots", "left shoots")
    refused = ann.put("{path}/plan", unplayable)
    expect refused.status() == 400 and refused.text_at("field") == "patterns[0].steps"
    expect save_plan(sign_up("bo"), path, playing_only(one_two)).status() == 404
  })
}

// A Persian letter takes two bytes.
test "a pattern's name has up to 120 bytes, and a refused plan isn't saved" with scenarios {
  with_server(() => {
    ann = sign_up("ann")
    path = path_of(found_league(ann))
    name = "پ".repeat(60)
    longest = plan_naming([(Label(name), one_two)])
    expect save_plan(ann, path, longest).status() == 204

    refused = ann.put("{path}/plan", json.encode(longest).replace(name, name + "پ"))
    expect refused.status() == 400 and refused.text_at("field") == "patterns[0].name"
    expect json.decode<Plan>(ann.get("{path}/plan").body) == longest
  })
}
