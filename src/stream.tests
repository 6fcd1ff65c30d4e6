import system { FakeStdout }
import ./samples { file }

with Stdout, Console = FakeStdout.new()

fn created(path: Str) -> Line { Line.of(Change { action: :created, path, stamp: file(1) }) }

test "a line is held for a moment, and then written once" {
  var stream = Stream(20ms)
  stream.add(created("a"))
  _ = tasks.sleep(15ms)
  stream.add(created("b"))
  stream.write_ready()
  expect Stdout.out.is_empty()

  _ = tasks.sleep(10ms)
  stream.write_ready()
  expect Stdout.out == `{"event":"created","path":"a","kind":"file"}` + "\n"

  stream.finish()
  expect Stdout.out.utf8_lossy().lines().size == 2
}

// No name can break a line in two.
expect json.encode(created("a\n\"b")) == `{"event":"created","path":"a\n\"b","kind":"file"}`
