// A line can ask for any number of answers, so none may be kept once it's printed.
import tasks
import ./players { Player }

const two_megabytes = 2 << 20

// These are all the commands that can succeed without end. The twenty summers limit the others.
test "no command's answers pile up, however often a line repeats it" {
  command = each("help", "map", "list", "history c4", "history #3")
  line = "next; next; {"{command};".repeat(10_000)}"
  tasks.isolated(limits: tasks.Limits { memory: two_megabytes }, () => {
    var player = Player()
    player.carry_out(line)
  })
}
