// Checks that the built hub keeps no memory for watches that have gone or moved.
import exec
import io
import server/listener { Connection }
import ./rig { connect, max_line_size }

fn main() {
  if not io.exists("/proc/self/status") {
    skip_file = Env.get("SKIP_FILE") else panic("SKIP_FILE isn't set")
    return io.save("{skip_file}", "there's no /proc to read the hub's memory from")
  }

  removed_watches()
  moved_watches()
}

fn removed_watches() {
  hub = rig.start("4G")
  var game = connect("publish", "ok")
  rig.play(edit game.connection, [0])
  var tools = List.filled_by(3, _ => connect("subscribe", "online"))
  fields = List.filled_by(16, n => "u8@{256 * n}").join(",")
  for edit tool in tools {
    watch_banks(edit tool.connection, 64)
    for bank in 0..64 {
      additions = List.filled_by(960, n => "collect w{n} array {bank}:0x8000 4096 2 {fields}")
      request(edit tool.connection, additions, 3)
      request(edit tool.connection, List.filled_by(960, n => "unwatch w{n}"), 1)
    }
  }

  expect_under(40, hub)
  rig.stop(hub)
}

fn moved_watches() {
  hub = rig.start("4G")
  var game = connect("publish", "ok")
  rig.play(edit game.connection, [0x2100])
  var tools = List.filled_by(63, _ => connect("subscribe", "online"))
  for edit tool in tools {
    request(edit tool.connection, ["collect ram array 0x2000 256 96 u8@0"], 97)
    watch_banks(edit tool.connection, 8)
    request(
      edit tool.connection,
      List.filled_by(1000, n => "watch w{n} u8 0:[0x2000]+{n % 200}"),
      1,
    )
  }

  rig.play(edit game.connection, List.filled_by(127, move => 0x2200 + 256 * move))
  expect_under(100, hub)
  rig.stop(hub)
}

// Keeps one watch on every page of the first banks.
fn watch_banks(edit tool: Connection, bank_count: Size) {
  lines = List.filled_by(bank_count, bank => "collect p{bank} array {bank}:0x8000 256 32 u8@0")
  request(edit tool, lines, 33)
}

fn request(edit tool: Connection, lines: [Text], lines_per_reply: Int) {
  tool.send(lines.join("\n") + "\n")
  for _ in 0..lines.size * lines_per_reply {
    reply = tool.read_line(max_line_size).utf8_lossy()
    if reply.starts_with("error") { panic("a request got {reply}") }
  }
}

fn expect_under(max_megabytes: Int, hub: exec.Child) {
  (_, rest) = io.read_text("/proc/{Exec.pid(hub)}/status").cut_text("VmRSS:")
  kibibytes = rest?.words().first()?.to_int() else panic("the hub's memory isn't known")
  megabytes = kibibytes * 1024 / 1_000_000
  if megabytes >= max_megabytes { panic("the hub holds {megabytes} MB") }
}
