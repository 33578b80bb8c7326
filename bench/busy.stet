// Runs the busy archive, for 20 million requests or the number that's given. Time it from outside.
import ./archive

fn main() {
  requests = if Env.args() is [count] {
    count.to_int() else panic("give a number")
  } else {
    20_000_000
  }

  Console.print("{requests} requests, with the digest {archive.run(requests)}")
}
