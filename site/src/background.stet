// A search can take long enough to make the page stutter, so it runs in a worker.
import worker

// The slowest searches take about a tenth of this.
const patience = 1s

// A worker's script comes over the connection, which may fail or just never answer. Then the page
// does the work. The race stops a worker that's late, so the answer comes only once.
pub fn run<R: Owned + Copy>(work: pure fn() -> R uses nothing) -> R {
  answer = await race(
    () => await worker.run(work),
    () => {
      await sleep(patience)
      none
    },
  )

  answer else work()
}
