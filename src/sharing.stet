// Decides whether an input is worth sharing among several cores, and in pieces of what size.
import ./reading
import ./relay { CoreCount }
import ./settings { Settings }

// A core's piece and its output should fit in that core's cache. Much smaller pieces, which very
// wide tabs call for, aren't worth taking turns over.
const best_piece_bytes = 128 << 10
const least_piece_bytes = 16 << 10

// Starting a core takes about as long as expanding this much.
pub const least_bytes_per_core = 512 << 10

// Writes take turns, so more cores than this would mostly wait.
const max_cores = 8

// A pipe can't feed more cores than this, and its writer needs one too.
const pipe_cores = 2

pub data Plan { piece_bytes: Size, cores: CoreCount }

// Returns none if one core should do it all. `size` is none for a pipe or a device, and `is_file`
// is false for standard input that has to be read in order.
pub fn plan(settings: Settings, size: Size?, is_file: Bool) -> Plan? {
  claim if settings.is_terminal or settings.trims { result is none }

  if settings.is_terminal or settings.trims { return none }
  piece_bytes = min(reading.max_piece_bytes(settings.stops, settings.output), best_piece_bytes)
  cores = match size {
    some(bytes) => min(bytes / least_bytes_per_core, max_cores)
    none => if is_file { 1 } else { pipe_cores }
  }

  if cores > 1 and piece_bytes >= least_piece_bytes { Plan { piece_bytes, cores } } else { none }
}

pub fn Plan.job(self, settings: Settings) -> relay.Job {
  relay.Job.new(settings.stops, settings.output, @piece_bytes, @cores)
}
