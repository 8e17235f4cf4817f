// place-opens: finds the earliest lasting start for a new child at each nearby daycare center.
import io

fn main() -> u8 { io.report(2, "place-opens: the search isn't written yet") }
