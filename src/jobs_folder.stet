// Reads job files from the shop's folder.
import cores
import io
import tasks
import ./job { Job }
import ./job_file
import ./name { Name }

const max_file_size = 1 << 20  // This is far beyond any real beam.
const max_read_time = 10s

// What one read of a beam's job file found.
pub type Lookup = found(Job) | missing | invalid(problem: Text)

pub fn load(folder: Path, beam: Name) -> Lookup {
  // The folder may be a network share that has hung, and a plain read would stop every station.
  path: Path = "{folder}/{beam}.json"
  file = tasks.limit_waits(max_read_time, () => {
    cores.without_blocking(() => io.read(path, max_file_size))
  }) catch e {
    match e {
      io.Error(error) => {
        if error.reason is :missing { return :missing }
        return unreadable("{error.reason}")
      }
      cores.Interrupted(_) => return unreadable("it's taking too long")
    }
  }

  :found(job_file.parse(file) catch e { return :invalid(e.problem) })
}

fn unreadable(reason: Str) -> Lookup { :invalid("the file can't be read ({reason})") }
