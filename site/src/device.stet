// Finds the browser's GPU. It may be taken away, as after a long sleep, and be missing for a while.
import gpu
import ./bench
import ./layout
import ./readings

// This is none while the page is still finding out.
pub var has_gpu: Bool? = none

task find_gpu {
  loop {
    @has_gpu = await gpu.start()
    if @has_gpu == true {
      await gpu.lost()
      bench.lose_world()
      readings.forget()
      layout.make_room_for(1)
      @has_gpu = none
    }

    await sleep(2s)
  }
}
