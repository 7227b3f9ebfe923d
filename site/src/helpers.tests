import time { Date }
import ./plan { Trips }

pub fn date(text: Str) -> Date { Date.parse(text) else panic("{text} isn't a date") }

pub fn trips_on(days: [Str]) -> Trips { days.map(day => date(day)) }
