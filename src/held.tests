import ./geometry { Dimensions }

type Name = Int where 0 <= it <= 3
type Change = push(Name) | cancel(Name) | pop

test "held updates come out as from a plain list" (changes: List<Change>) {
  var held = Held.new(), plain = List<Text>()
  for change in changes {
    match change {
      :push(name) => if not plain.has("{name}") {
        held.push(Submission { upload: "{name}", original: Dimensions { width: 1, height: 1 } })
        plain.push("{name}")
      }
      :cancel(name) => {
        held.cancel("{name}")
        plain.retain(other => other != "{name}")
      }
      :pop => expect held.pop()?.upload == if plain.is_empty() { none } else { plain.remove(0) }
    }

    expect held.is_empty() == plain.is_empty()
    expect every name in 0..=3 { held.has("{name}") == plain.has("{name}") }
  }
}
