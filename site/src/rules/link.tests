import ./departments { floor_plan }
import ./design { name_from }

fn garden(name: Str) -> Shared {
  Shared { design: Design.of(floor_plan(9)), name: name_from(name) }
}

test "any name comes back from a link" (name: Text) {
  expect Shared.read(garden(name).fragment()) == garden(name)
}

test "a link that's cut short, or has any one character changed or lost, is unreadable" {
  link = garden(each("", "Té", "Tea & <b>café? 100% #1")).fragment()
  for at in 0..link.size {
    (before, after) = (link.first_bytes(at), link.bytes[at + 1..].utf8_lossy())
    expect Shared.read(before) is none and Shared.read(before + after) is none
    for other in ["A", "B", "q", "-", "%"] {
      changed = before + other + after
      expect changed == link or Shared.read(changed) is none
    }
  }
}
