// What the page knows. Only the commute is stored, and all the rest follows from it.
import locale
import storage
import time
import extra/undo
import ./adviser
import ./commute { Commute }
import ./diary
import ./reminders
import ./schedule { period_of, trips_in }
import ./warnings

// This is her device's date when the page loaded.
pub var today = locale.local_date(Clock.now()) else time.date(Clock.now())

var history = undo.History<Commute>.new(max_steps: 200)

// All that's typed in one visit to a field is one step in the history.
var before_typing: Commute? = none

live saved = storage.slot("commute", commute.example(@today), on.outside_change: forget_history())

pub live is_example = @saved.found is none

// If the saved text goes bad while the page is open, her commute stays and nothing is lost.
pub live is_commute_lost = @is_example and @saved.is_unreadable

pub live schedule = @saved.value.schedule
pub live prices = @saved.value.prices
pub live tariff = @prices.tariff()
pub live held = @saved.value.held
pub live situation = @saved.value.situation()
pub live days = @schedule.days()
pub live trips = trips_in(@days)
pub live period = period_of(@days)

// Unlike `advise_on`, this isn't searched again when a change to her days leaves the same trips.
pub live best = adviser.advise(@trips, @period, @situation)
pub live entries = diary.entries(@days, @best.plan)
pub live to_do = reminders.list(@best.plan.tickets, diary.stretches(@entries))
pub live warnings = warnings.list(@saved.value, @period, @best.plan.wallet, @today)

pub live can_undo =
  @history.can_undo() or (@before_typing is some(before) and before != @saved.value)

pub live can_redo = @history.can_redo()

pub fn change(make_change: pure fn(edit Commute)) {
  catch_up()
  before = copy @saved.value
  @saved.change(make_change)
  if @before_typing is none { record(before) }
}

fn record(before: Commute) {
  if @saved.value != before { @history.record(before) }
}

pub fn begin_typing() { @before_typing = @saved.value }

pub fn take_back_typing() {
  catch_up()
  if @before_typing is some(before) and before != @saved.value { @saved.set(before) }
}

pub fn end_typing() {
  if replace(edit @before_typing, none) is some(before) { record(before) }
}

// Undo mustn't erase what was done in another tab.
fn forget_history() {
  @history.clear()
  if @before_typing is not none { begin_typing() }
}

// Another tab may have saved something that this one hasn't heard of, so each save starts here.
fn catch_up() { @saved.read_again() }

pub fn undo_change() {
  catch_up()
  end_typing()
  var current = copy @saved.value
  if @history.undo(edit current) { @saved.set(current) }
}

pub fn redo_change() {
  catch_up()
  end_typing()
  var current = copy @saved.value
  if @history.redo(edit current) { @saved.set(current) }
}
