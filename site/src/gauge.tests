import shading { Vec2 }
import ./liquid { Liquid }
import ./tally { Tally, count_rows }
import ./test_helpers/liquids { is_still, tiny }
import ./test_helpers/remarks { fat_is_full, off_it_goes, rush_is_over, soap_is_caught }
import ./test_helpers/worlds { lone, run_for, soap_in, tap }
import ./tools { Tool }
import ./world { World }

fn said_of(liquid: Liquid) -> Text { remark(Tally.of(count_rows(liquid.soap).items()).phase()) }

expect full_after(1) == "Full after 1 dab" and full_after(6) == "Full after 6 dabs"

test "after skim milk's fifth dab the rush is soon over, and a sixth fills the fat" {
  set_time_limit(40m)
  var world = World(:skim, tiny)
  for _ in 0..4 {
    tap(edit world, :swab, 0, 0)
    run_for(edit world, 10)
  }

  tap(edit world, :swab, 0, 0)
  run_for(edit world, 2)
  expect said_of(lone(world).liquid) == off_it_goes
  run_for(edit world, 10)
  expect said_of(lone(world).liquid) == rush_is_over
  run_for(edit world, 48)
  expect said_of(lone(world).liquid) == rush_is_over

  run_for(edit world, 10)
  tap(edit world, :swab, 0, 0)
  run_for(edit world, 8)
  expect said_of(lone(world).liquid) == fat_is_full
}

// This tells when soap went in by weighing the dish, and not by asking the tools.
test "whatever soap came from, the gauge says that it's off for 8 seconds after the last of it" {
  set_time_limit(15m)
  var world = World(:skim, tiny)

  // So much soap stays loose for a long time, and doesn't quite fill the fat.
  for _ in 0..2 { tap(edit world, :swab, 0, 0) }
  world.handle(:press(:pointer(1), :swab, Vec2.zero()))
  run_for(edit world, 2.8)
  world.handle(:release(:pointer(1)))
  if each(false, true) { tap(edit world, :boat, 0.5, 0) }

  var soap = soap_in(lone(world)), quiet_steps = 0
  while quiet_steps < 9 * 60 {
    // These keep the dish busy, but have no soap on them.
    if quiet_steps == 6 * 60 {
      for tool in [Tool.toothpick, :pepper, :dropper(:red)] { tap(edit world, tool, 0, 0.3) }
    }

    world.step()
    earlier = replace(edit soap, soap_in(lone(world)))
    quiet_steps = if soap > earlier { 0 } else { quiet_steps + 1 }
    if quiet_steps <= 8 * 60 - 30 { expect said_of(lone(world).liquid) == off_it_goes }
    if quiet_steps >= 8 * 60 + 30 { expect said_of(lone(world).liquid) == rush_is_over }
  }
}

test "an evenly soaped dish that lies still isn't said to be off for long" {
  set_time_limit(5m)
  var liquid = Liquid(:skim, tiny)
  liquid.add_soap(_ => 0.45)
  for _ in 0..8 * 60 + 30 { liquid.step() }
  expect is_still(liquid) and said_of(liquid) == rush_is_over
}

test "one dab in cream goes straight from its burst to being caught" {
  set_time_limit(5m)
  var world = World(:cream, tiny)
  tap(edit world, :swab, 0, 0)
  run_for(edit world, 3)

  var remarks: List<Text> = [said_of(lone(world).liquid)]
  for _ in 0..5 * 60 {
    world.step()
    said = said_of(lone(world).liquid)
    if remarks.last() != said { remarks.push(said) }
  }

  expect remarks == [off_it_goes, soap_is_caught]
}

test "a boat that's still giving off soap keeps the rush going" {
  set_time_limit(5m)
  var world = World(:cream, tiny)
  tap(edit world, :boat, 0, 0)
  run_for(edit world, 10)
  expect said_of(lone(world).liquid) == off_it_goes
}
