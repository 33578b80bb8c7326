// Runs the whole of the busy archive, and compares its answers with the recorded ones. Only a
// change of policy or of the load may renew the digest.
import ../bench/archive

fn main() {
  if archive.run(20_000_000) != -8_141_152_816_459_957_740 { panic("the answers have changed") }
}
