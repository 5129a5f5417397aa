// Runs test/library_checks.stet with a full library, which takes over a minute to upload.
//   stet build
//   PROGRAM=$PWD/tmp/main DATA=$(mktemp -d) URL=http://127.0.0.1:8080 stet run slow/full.stet
import ../test/harness
import ../test/library_checks

fn main() { library_checks.run(harness.most_manuals) }
