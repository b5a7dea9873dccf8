// What the scripts need to start the built broker, and to work out what it should send.
import exec
import net
import settings
import sha256

pub const token: Literal = "0123456789abcdef0123456789abcdef"

pub fn port() -> net.Port { settings.port("PORT") else panic("PORT isn't set") }

// Runs `f` while a broker is listening, with this limit on its memory and its data in this folder.
pub fn with_broker<E>(memory: Setting, folder: Literal, f: fn() fails E) {
  program = Env.get("PROGRAM") else panic("PROGRAM isn't set")
  command = exec.any_program(program, ["--listen", "127.0.0.1:{port()}", "--data", folder])
  start = exec.Start {
    output: :pipe,
    error: :inherit,
    settings: [
      exec.EnvVar { name: "OFFICE_TOKENS", value: "shore:{token}" },
      exec.EnvVar { name: "STET_MEMORY", value: memory },
    ],
  }

  :started(broker) = exec.start(command, start) else panic("the broker didn't start")
  if Exec.stream(broker, :output)?.next() is none { panic("the broker didn't start") }
  f()
  if exec.stop(broker, :term, 10s) is not :exited(0) { panic("the broker didn't stop cleanly") }
}

pub fn name(index: Int) -> Text { index.zero_pad(32) }

// Returns a change of the largest size, which adds a feature that refers to the eight before it.
pub fn largest_addition(index: Size) -> Text {
  references = List.filled_by(min(index, 8), back => name(index - 1 - back)).join(",")
  position = "-89.123456 -179.123456"
  "ADD {name(index)} {position} {if index == 0 { "-" } else { references }} {"d".repeat(200)}"
}

// Returns the seal of the first of these corrections, then that of the first two, and so on.
pub fn seals(history: [Text]) -> List<Text> {
  var digest = [u8(0); 32], found = List<Text>()
  for change in history {
    digest = sha256.sha256(concat([digest, change]))
    digits = (digest.be64(0) else panic("a digest has 32 bytes")).to_radix(36, 6)
    found.push(digits.last_bytes(6))
  }

  found
}
