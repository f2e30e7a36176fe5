// The same as knockout_memory.stet, with checksums in use.
import ./knockout_memory { check_knockout }

fn main() { check_knockout(uses_checksums: true) }
