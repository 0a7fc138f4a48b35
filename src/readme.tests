import time
import ./desk { Desk }

const readme: Str = embed "../README.md"

test "the examples in README.md run as shown, as one session on a new desk" {
  var desk = Desk { now: time.parse("2027-01-08T02:38:38.733Z") else panic("that's a time") }
  examples = readme.split_text("\n\n").filter(paragraph => paragraph.starts_with("    > "))
  expect not examples.is_empty()

  for example in examples {
    var session = List<Text>()
    for line in example.lines() {
      command = line.strip_prefix("    > ") else continue
      session.push(line)
      session += desk.send(command).lines().map(reply_line => "    {reply_line}")
    }

    expect session.join("\n") == example
  }
}
