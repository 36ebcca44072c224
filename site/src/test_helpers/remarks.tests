// What the tests expect the gauge to say. These are written out apart from gauge.stet's own, so
// that a slip there is noticed.
pub const no_soap_yet = "There's no soap yet, so the surface pulls evenly."
pub const off_it_goes = "Clean milk pulls harder than soapy milk, so off it goes!"
pub const rush_is_over = "The rush is over, but some soap is still loose."
pub const soap_is_caught = "The fat has caught the soap. Dab it again!"
pub const fat_is_full = "The fat is full, so bursts fade. Pour a fresh dish."
