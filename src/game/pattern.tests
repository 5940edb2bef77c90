pub fn steps(script: Str) -> List<Step> {
  script.split(',').map(line => Step.read(line) else panic("a test has a step that can't be read"))
}

fn is_accepted(script: Str) -> Bool { Steps.of(steps(script)) is not none }

test "a step reads back as it was written" (step: Step) { expect Step.read("{step}") == step }

expect Step.read(each("", "fixo", "fixo passes to nobody", "left runs to f9", "left shoots c8"))
  is none

expect is_accepted("pivot runs to c7, fixo passes to pivot, pivot carries to c8, pivot shoots")
expect is_accepted("left shoots")

expect not is_accepted(
  each(
    "pivot runs to c7",
    "fixo passes to fixo",
    "fixo passes to keeper",
    "fixo passes to left, right shoots",
    "fixo passes to left, fixo carries to c5",
    "fixo runs to c5, fixo shoots",
    "fixo shoots, fixo passes to left",
  )
)

expect is_accepted("fixo shoots") and not is_accepted("left runs to a5,".repeat(8) + "fixo shoots")

test "a pattern starts with whoever first needs the ball" {
  pattern = json.decode<Pattern>(`{"steps":["pivot runs to c7","left passes to pivot"]}`)
  expect pattern.starter() == :left
}
