// What the page knows. Only the commute is stored, and all the rest follows from it.
import locale
import storage
import time
import ./advice
import ./commute { Commute }
import ./diary
import ./schedule { trips_in }

var today = locale.local_date(Clock.now()) else time.date(Clock.now())

live saved = storage.slot("commute", commute.example(@today))

pub live schedule = @saved.value.schedule
pub live prices = @saved.value.prices
pub live tariff = @prices.tariff()
pub live days = @schedule.days()
pub live trips = trips_in(@days)
pub live best = advice.advise(@trips, @tariff)
pub live entries = diary.entries(@days, @best.plan)
pub live stretches = diary.stretches(@entries)

pub fn change(make_change: pure fn(edit Commute)) { @saved.change(make_change) }
