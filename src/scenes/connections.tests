// Connections, from the greeting to the close, and scripts whose input ends partway through a line.
import net
import server/listener
import server/scenarios { checkpoint, close, wait, write_bytes }
import ../main { with_bench }
import ./helpers {
  ask, expect_calibration, factory_values, greeting, is_unlocked, key_for, unknown_command,
  unknown_parameter, unlock,
}

test "a tester is greeted, reads a value and leaves" with scenarios {
  with_bench(() => {
    expect write_bytes("ann", "", 1s).bytes() == greeting
    expect ask("ann", "read idle-speed") == "ok idle-speed 800"
    expect ask("ann", "help").contains("\n#   fuel-trim       -25 to 25 percent\n")

    reply = write_bytes("ann", "quit\nread idle-speed\n", 1s)
    expect reply.bytes() == "ok bye\n"
    expect reply.is_closed()
  })
}

test "help lists the commands for drafts and revisions" with scenarios {
  with_bench(() => {
    help = ask("ann", "help")
    for usage in [
      "calibration", "stage NAME VALUE", "draft", "discard", "apply REVISION", "undo REVISION",
    ] {
      expect help.contains("\n# {usage}  ")
    }
  })
}

test "case, spacing, blank lines and typing mistakes are forgiven" with scenarios {
  with_bench(() => {
    expect ask("ann", "raed rev-limit") == "{unknown_command}raed rev-limit"
    expect ask("ann", "read boost") == "{unknown_parameter}read boost"
    expect write_bytes("ann", [0xff, 0, '\n'], 1s).bytes().starts_with("error unknown-command")
    expect ask("ann", "\n  READ \t Rev-Limit \r") == "ok rev-limit 6500"
    expect ask("ann", "read\u{c}idle-speed") == "ok idle-speed 800"
  })
}

test "a line that's too long closes the connection" with scenarios {
  with_bench(() => {
    expect ask("ann", "read fan-start".pad_end(1_024)) == "ok fan-start 96"

    reply = write_bytes("ann", "{"read fan-start".pad_end(1_025)}\n", 1s)
    expect reply.bytes() == "error line-too-long: a line may have 1024 bytes\n"
    expect reply.is_closed()
  })
}

test "a silent connection is closed an hour after its session lapses" with scenarios {
  with_bench(() => {
    expect ask("ann", "ping") == "ok pong"
    wait(60m, jumps: 5)
    expect not write_bytes("ann", "", 1s).is_closed()

    reply = write_bytes("ann", "", 2m)
    expect reply.bytes() == "error silent: closing a connection that isn't in use\n"
    expect reply.is_closed()
  })
}

test "a web page can't send commands" with scenarios {
  path = each("/", "/{"a".repeat(5_000)}")
  with_bench(() => {
    unlock("ann")
    post = "POST {path} HTTP/1.1\r\nHost: bench\r\nContent-Length: 13\r\n\r\n\npower-cycle\n"
    expect write_bytes("browser", post, 1s).is_closed()
    expect is_unlocked("ann")
  })
}

test "a line that looks like HTTP closes the connection only if it's the first" with scenarios {
  with_bench(() => {
    expect write_bytes("ann", "", 1s).bytes() == greeting
    reply = write_bytes("ann", "# see HTTP/1.1\nping\n", 1s)
    expect reply.bytes().is_empty() and reply.is_closed()

    expect ask("bob", "ping") == "ok pong"
    expect ask("bob", "# see HTTP/1.1") == "{unknown_command}# see HTTP/1.1"
  })
}

test "a line that a dropped connection cuts short isn't carried out" with scenarios {
  with_bench(() => {
    unlock("ann")
    _ = write_bytes("ann", "write fuel-trim 2", 1s)  // She meant 25.
    close("ann")
    wait(1s)
    expect ask("bob", "read fuel-trim") == "ok fuel-trim 0"
  })
}

const unfinished_line =
  "error unfinished-line: the last line had no newline, so it wasn't carried out\n"

// Plays a piped script on a connection of its own, which first asks for a seed. KEY stands for that
// seed's key. Its input then ends, and this returns all that it's sent until the bench closes.
fn piped(script: [u8]) -> Text {
  socket = net.connect("127.0.0.1", 8090)
  var tester = listener.wrap_outgoing(socket.id(), 5s)
  tester.send("session extended\nseed\n")
  for _ in 0..2 { _ = tester.read_line(100) }
  seed = tester.read_line(100).utf8_lossy().trim_prefix("ok seed ")
  tester.send(script.replace("KEY", key_for(seed)))
  tester.flush()
  Net.shutdown(socket)

  var received = ""
  loop {
    more = tester.read_some(1_024) catch :closed { return received }
    received.add(more.utf8_lossy())
  }
}

test "a script's last line is refused aloud if it has no newline" with scenarios {
  with_bench(() => {
    since = checkpoint()
    expect piped("key KEY\nstage fuel-trim 5\napply 0")
      == "ok unlocked\nok staged fuel-trim 5\n{unfinished_line}"
    expect_calibration(0, factory_values)
    expect since.log_lines() == [`info: unlocked tester="127.0.0.1"`]
  })
}

test "a key with no newline isn't tried, shown or logged" with scenarios {
  with_bench(() => {
    since = checkpoint()
    expect piped("key KEY") == unfinished_line
    expect since.log_lines().is_empty()
  })
}

test "nothing is said of a blank last line, or of one after quit" with scenarios {
  with_bench(() => {
    expect piped("ping\n  ") == "ok pong\n"
    expect piped("quit\nping") == "ok bye\n"
  })
}

test "wherever a script is cut, each line is carried out or refused aloud" with scenarios {
  script = "write fuel-trim 25\r\n \t\n write fuel-trim -12 \n"
  sent = script[..each(0..=script.size)]
  with_bench(() => {
    lines = sent.split('\n').list()
    var expected = "ok unlocked\n", trim = "0"
    for at, line in lines {
      value = line.words().last() else continue
      if at == lines.size - 1 {
        expected.add(unfinished_line)
      } else {
        expected.add("ok fuel-trim {value}\n")
        trim = value
      }
    }

    expect piped("key KEY\n{sent}") == expected
    expect ask("reader", "read fuel-trim") == "ok fuel-trim {trim}"
  })
}

test "a last line gets the error just if it would have got a reply" with scenarios {
  size = each(1, 1_024)
  with_bench(() => {
    for byte in List.filled_by(256, byte => u8(byte)).filter(byte => byte != '\n') {
      line = List.filled(size, byte)
      is_blank = piped(concat([line, "\n"])).is_empty()
      expect piped(line) == if is_blank { "" } else { unfinished_line }
    }
  })
}

test "a last line that's too long gets only that error" with scenarios {
  with_bench(() => {
    expect piped("x".repeat(2_000)) == "error line-too-long: a line may have 1024 bytes\n"
  })
}
