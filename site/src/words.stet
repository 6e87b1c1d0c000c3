// How times, hours and places are written on every screen.

pub fn zone_label(zone_name: Str) -> Text { zone_name.replace("_", " ") }
