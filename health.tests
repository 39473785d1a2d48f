// Takes an outcome for each character, where + is a reply and - is a timeout, and returns the
// health after each, as L or D.
fn health_after_each(outcomes: Str, retries: Count, replies_to_recover: Count) -> Text {
  var monitor = Monitor.new(retries, replies_to_recover), letters = ""
  for symbol in outcomes.bytes {
    monitor.record(if symbol == '+' { :reply } else { :timeout })
    letters.push(if monitor.health is :live { 'L' } else { 'D' })
  }

  letters
}

test "a slave dies at exactly its retry count" {
  expect health_after_each("----", 3, 2) == "LLDD"
  expect health_after_each("-", 1, 2) == "D"
}

test "a reply restarts the count of timeouts" {
  expect health_after_each("--+--+---", 3, 2) == "LLLLLLLLD"
}

test "a slave recovers at exactly the configured run of replies" {
  expect health_after_each("-++++", 1, 3) == "DDDLL"
  expect health_after_each("-+", 1, 1) == "DL"
}

test "a flapping slave stays dead" { expect health_after_each("-++-++-+++", 1, 3) == "DDDDDDDDDL" }

test "a slave that recovered has all of its retries again" {
  expect health_after_each("---++---", 3, 2) == "LLDDLLLD"
}
