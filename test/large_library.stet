// Checks the built server with 1,000 manuals and a full catalog. slow/full.stet fills the library.
import ./library_checks

fn main() { library_checks.run(manual_count: 1_000) }
