// Reads each dish's soap back from the GPU, for the gauges.
import gpu
import ./tally { Tally, count_rows }
import ./tray { Reading, Tray }

// The latest count of the soap in each dish, which the next frame puts on its gauge.
pub var tallies: List<Tally> = [Tally {}]

// What each dish's gauge says. There are none while there's no world.
pub var shown: List<Reading> = []

pub fn put_on_gauges(tray: Tray) { @shown = tray.readings(@tallies) }

// Starts another count, if one is due, and doesn't wait for it.
pub fn poll(tray: Tray) {
  if not read_and_pause.running { read_and_pause(count_soap(tray)) }
}

// Counts a tray that has just arrived, in place of any count of the last one that's on its way.
pub fn recount(tray: Tray) {
  read_and_pause.stop()
  @tallies = await add_up(count_soap(tray))
}

pub fn forget() {
  read_and_pause.stop()
  (@tallies, @shown) = ([Tally {}], [])
}

// The pause keeps the figures from changing faster than anyone could read them.
action read_and_pause(counts: List<gpu.Buffer<Tally>>) {
  skip if running

  @tallies = await add_up(counts)
  await sleep(200ms)
}

fn count_soap(tray: Tray) -> List<gpu.Buffer<Tally>> {
  tray.dishes.map(dish => count_rows(dish.liquid.soap))
}

fn add_up(counts: [gpu.Buffer<Tally>]) -> List<Tally> {
  var sums = List<Tally>()
  for rows in counts { sums.push(Tally.of(await rows.read())) }
  sums
}
