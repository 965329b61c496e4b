// The keyboard's click has a count of 0. The others are the first to the fourth of a run.
const run_of_clicks: List<PointerEvent> = List.filled_by(5, at => PointerEvent { click_count: at })

expect run_of_clicks.map(is_first) == [true, true, false, false, false]
expect run_of_clicks.map(is_step) == [true, true, false, true, true]
