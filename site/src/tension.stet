// Surface tension. Clean surface pulls harder than soapy surface.
import ./amounts { Amount }

must only panic explicitly

// Once a cell's surface has this much soap, more makes no difference.
pub const saturated = 1 << 15

// The pull between clean surface and saturated surface.
pub const strongest_pull = saturated * saturated

// The first trace of soap slackens the surface most, and each later one does a little less.
fn tension(soap: Amount) -> i32 {
  clean = saturated - min(soap, saturated)
  clean * clean
}

// How hard the surface is pulled from one cell toward its neighbor. It's negative if it's pulled
// the other way.
pub fn pull(here: Amount, there: Amount) -> i32 {
  claim (result > 0) == (there < here and there < saturated)
  claim (result < 0) == (here < there and here < saturated)

  tension(there) - tension(here)
}

expect pull(saturated, 0) == strongest_pull and pull(0, 5 * saturated) == -strongest_pull
expect pull(1000, 0) > pull(21_000, 20_000)
