// Reads the mail that the server has sent in a scene.
import server/scenarios { Checkpoint, wait }

// Waits for any mail that's on its way, and returns what has gone to this member.
pub fn mail_to(name: Str, since: Checkpoint) -> List<Text> {
  wait(20s)
  since.outgoing_calls("MAIL {name}@example.com")
    .map(call => call.body.words().list().map(it => Text(it)).join(" "))
}

// Waits for any reminders that are on their way. Each is its recipient's name, and then its lists.
pub fn reminders_sent(since: Checkpoint) -> List<Text> {
  wait(20s)
  since.outgoing_calls("MAIL")
    .filter(call => call.header("subject").starts_with("Your lines on "))
    .map(call => {
      lists = call.body.lines().filter(line => line.contains(": ")).join("; ")
      Text("{call.text.cut('@').0.strip_prefix("MAIL ") else never} {lists}")
    })
    .sorted()
}
