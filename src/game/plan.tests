import ./court { zone }

fn house_plan_with(old_text: Str, new_text: Str) -> Plan {
  json.decode_strict<Plan>(json.encode(house_plan()).replace(old_text, new_text))
}

expect json.decode_strict<Plan>(json.encode(house_plan())) == house_plan()

test "a plan that can't be played is refused, and the error says where" {
  expect house_plan_with(`"deputy":6`, `"deputy":2`) fails json.Error { path: "posts", .. }
  expect house_plan_with(`"deputy":6`, `"deputy":1`) fails json.Error {
    path: "posts.fixo.deputy",
    ..,
  }

  expect house_plan_with(`"attack":"a4"`, `"attack":"e4"`) fails json.Error { path: "posts", .. }
  expect house_plan_with(`"defend":"b3"`, `"defend":"d3"`) fails json.Error { path: "posts", .. }
  expect house_plan_with(`"counter":false`, `"counter":true`) fails json.Error {
    path: "patterns",
    ..,
  }

  expect house_plan_with("right shoots", "left shoots") fails json.Error {
    path: "patterns[2].steps",
    ..,
  }
}

test "the first trigger that fits the cue and the row is the one that fires" {
  deep = Trigger { on: :pass_to_left, up_to_row: 3, cut: :pivot }
  anywhere = Trigger { on: :back_pass }
  plan = Plan { ..house_plan(), press: [deep, anywhere] }
  expect plan.trigger_for([:back_pass, :pass_to_left], zone("a3")) == deep
  expect plan.trigger_for([:back_pass, :pass_to_left], zone("a4")) == anywhere
  expect plan.trigger_for([:pass_to_left], zone("a4")) is none
}
