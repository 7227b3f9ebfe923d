// What the page knows. Only the commute is stored, and all the rest follows from it.
import locale
import storage
import time
import ./advice
import ./commute { Commute }
import ./schedule

var today = locale.local_date(Clock.now()) else time.date(Clock.now())

live saved = storage.slot("commute", commute.example(@today))

pub live calendar = @saved.value.schedule
pub live prices = @saved.value.prices
pub live tariff = @prices.tariff()
pub live days = @calendar.days()
pub live trips = schedule.trips_in(@days)
pub live best = advice.advise(@trips, @tariff)

pub fn change(make_change: pure fn(edit Commute)) { @saved.change(make_change) }
