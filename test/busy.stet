// Runs the whole of the busy archive, and compares its answers with the recorded ones. Only a
// change of policy or of the load may renew the digest.
import ../bench/archive

fn main() {
  if archive.run(20_000_000) != -6_649_360_850_002_090_981 { panic("the answers have changed") }
}
