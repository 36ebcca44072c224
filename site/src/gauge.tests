import ./handling { run_for, soap_tally, tap }
import ./mesh { Mesh }
import ./world { World }

const off_it_goes = "Clean milk pulls harder than soapy milk, so off it goes!"
const rush_is_over = "The rush is over, but some soap is still loose."

// The gauge takes no notice of the dyes, so they get the smallest mesh.
const tiny = Mesh { side: 8 }

fn said_of(world: World) -> Text { remark(soap_tally(world).phase()) }

test "after skim milk's fifth dab the rush is soon over, and a sixth fills the fat" {
  set_time_limit(40m)
  var world = World(:skim, tiny)
  for _ in 0..4 {
    tap(edit world, :swab, 0, 0)
    run_for(edit world, 10)
  }

  tap(edit world, :swab, 0, 0)
  run_for(edit world, 2)
  expect said_of(world) == off_it_goes
  run_for(edit world, 10)
  expect said_of(world) == rush_is_over
  run_for(edit world, 48)
  expect said_of(world) == rush_is_over

  run_for(edit world, 10)
  tap(edit world, :swab, 0, 0)
  run_for(edit world, 8)
  expect said_of(world) == "The fat is full, so bursts fade. Pour a fresh dish."
}
