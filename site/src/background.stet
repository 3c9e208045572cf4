// A search can take long enough to make the page stutter, so it runs in a worker.
import worker

// The worker's script can't be loaded once the connection is lost, and then the page does the work.
pub fn run<R: Owned + Copy>(work: pure fn() -> R uses nothing) -> R {
  await worker.run(work) else work()
}
