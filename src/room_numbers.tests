import tasks

// Each of these is about as long as a request can be.
test "reading room numbers takes little more memory than their text" {
  text = each(
    "{"0".repeat(1_900_000)}1-99"[..],
    "1-{"0".repeat(1_900_000)}200"[..],
    "9".repeat(1_900_000)[..],
    "1-99,".repeat(380_000)[..],
  )

  expect tasks.isolated(limits: tasks.Limits { memory: 16 << 20 }, () => is_refused(text))
}

fn is_refused(text: Str) -> Bool {
  _ = parse(text) catch _ { return true }
  false
}
