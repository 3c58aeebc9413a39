// Runs the search for a hint off the page's thread, since it takes seconds.
import worker
import ./rules/aim { Aim }
import ./rules/hint { Trial }
import ./rules/night { Night }

// This leaves a core for the page, on a device that has four.
const worker_count = 3
const batch_size = 5

// How many aims the search has tried.
pub var tried = 0

pub fn clear_progress() { @tried = 0 }

pub fn run(night: Night) -> List<Trial> {
  results = await all_of(List.filled_by(worker_count, it => it), turn => try_share(night, turn))
  results.flat_map(trials => trials)
}

// The workers take turns at the batches, since those in the middle of the tree cost the most.
fn try_share(night: Night, turn: Int) -> List<Trial> {
  var trials = List<Trial>()
  for start in turn * batch_size..hint.aims.size by worker_count * batch_size {
    batch = hint.aims[start..min(start + batch_size, hint.aims.size)]
    trials += (await worker.run(() => hint.try_aims(night, batch)))
      else await try_here(night, batch)
    @tried += batch.size
  }

  trials
}

// A worker's script can't be loaded once the network has gone, so the page does the work itself.
fn try_here(night: Night, batch: [Aim]) -> List<Trial> {
  var trials = List<Trial>()
  for from in batch {
    await sleep(1ms)
    trials += hint.try_aims(night, [from])
  }

  trials
}
