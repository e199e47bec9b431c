// One buyer's whole record, through the real server, against a plain model of NOTES.md. Orders are
// entered out of turn and removed again, which is where the rules meet. Days are counted from
// the one on which the scene starts.
import calls { Edit }
import random
import time { Date }
import server/scenarios { move_clock }
import ../share/order_sheet { SheetOrder }
import ../share/terms { CallResult, Outcome, Status }
import ../share/week { DaysOff, Weekday, off_on }
import ./buyers
import ./check_ins
import ./closures
import ./days_off
import ./farm_calendar
import ./farm { Farm, at_the_farm, march }
import ./follow_ups
import ./importing
import ./losses
import ./orders
import ./quiet
import ./results

type Step =
  | order(Int)
  | import_orders(List<Int>)
  | remove_order(Int)
  | call(Int, CallResult)
  | close_for(Int)
  | close_farm_for(Int)
  | remove_farm_closure
  | switch_day_off(Weekday)
  | switch_farm_day_off(Weekday)
  | assign
  | call_off
  | lose
  | reopen
  | next_day

fn date_of(day: Int) -> Date { march(1 + day) }

// A follow-up, which is about the silence after the day `since`. `order` is the one that closed it.
data Job { since: Int, began_on: Int, is_lost: Bool = false, ended_on: Int = 0, order: Int? = none }

data Model {
  today: Int = 0,
  orders: List<Int> = [],  // oldest first
  closed_days: List<Int> = [],
  farm_closures: List<Int> = [],  // Each lasts four days from the one that's listed.
  days_off: List<Weekday> = [],
  farm_days_off: List<Weekday> = [],
  calls: List<Int> = [],  // those that got through
  open: Job? = none,
  ended: List<Job> = [],
}

// `taken` has the orders that earlier follow-ups got.
fn Model.next_order(self, job: Job, newer_jobs: [Job], taken: [Int]) -> Int? {
  if job.is_lost { return @orders.first_where(day => day >= job.ended_on) }
  later = @orders.filter(day => day > job.since and not taken.has(day))
  if later.any(day => job.order == day) and newer_jobs.all(it => it.order != job.order) {
    own = later.filter(day => job.order == day or newer_jobs.all(it => day <= it.since))
    return own.min_by(day => (day > job.ended_on, day < job.began_on, (day - job.began_on).abs()))
  }

  first = try later.first()
  if newer_jobs.any(it => it.order == first) { return none }
  if newer_jobs.first() is some(next) and first >= next.began_on { none } else { first }
}

// The latest follow-up, if it has ended and the buyer hasn't ordered again.
fn Model.unanswered(self) -> Job? {
  job = try @ended.last()
  if @open is none and @next_order(job, [], []) is none { job } else { none }
}

fn Model.is_left_out(self, day: Int) -> Bool {
  weekday = Weekday.all[date_of(day).weekday() - 1]
  @days_off.has(weekday)
    or @farm_days_off.has(weekday)
    or @closed_days.has(day)
    or @farm_closures.any(first => first <= day < first + 4)
}

// Gives the recent gaps, oldest first, and the silence. They have to have ordered.
fn Model.gaps_and_silence(self) -> (List<Int>, Int) {
  var gaps = List<Int>(), silence = 0
  for day in @orders[0] + 1..=@today {
    if @orders.has(day) {
      gaps.push(silence + 1)
      silence = 0
    } else if not @is_left_out(day) {
      silence += 1
    }
  }

  (gaps[max(0, gaps.size - 8)..], silence)
}

fn Model.status(self) -> Status {
  if @unanswered()?.is_lost == true { return :lost }
  if @orders.size < 3 { return :learning }
  (gaps, silence) = @gaps_and_silence()
  recent = gaps.sorted()
  usual = F64(recent[(recent.size - 1) / 2] + recent[recent.size / 2]) / 2.0
  if F64(silence) >= max(1.5 * usual, usual + 3.0) { return :quiet }
  if F64(silence) > usual { :late } else { :steady }
}

// Gives each result's outcome and day, and how many calls it counts.
fn Model.results(self) -> List<(Outcome, Int, Int)> {
  var found = List<(Outcome, Int, Int)>()
  var jobs = copy @ended, taken = List<Int>()
  if @open is some(job) { jobs.push(job) }
  for i, job in @ended {
    next = @next_order(job, jobs[i + 1..], taken)
    if next is none and not job.is_lost { continue }
    day = next else job.ended_on
    if not job.is_lost { taken.push(day) }
    calls = @calls.count(called => called <= day and not @orders.any(it => called <= it < day))
    outcome: Outcome = match (job.is_lost, next) {
      (true, none) => :lost
      (true, some(_)) => :came_back
      (false, _) => if calls > 0 { :after_call } else { :without_call }
    }

    found.push((outcome, day, calls))
  }

  found
}

fn Model.add_order(edit self, day: Int) -> Bool {
  if @orders.has(day) or (@open is some(job) and day < job.since) { return false }
  if @open.take() is some(job) { @ended.push(Job { ..job, ended_on: @today, order: day }) }
  @orders.push(day)
  @orders.sort()
  true
}

fn Model.reopen(edit self, is_lost: Bool) -> Bool {
  if @unanswered()?.is_lost != is_lost or @orders.size < 3 { return false }
  job = @ended.pop() else panic("one has ended")
  @open = Job { since: @orders[@orders.size - 1], began_on: job.began_on }
  true
}

fn switched(days: [Weekday], day: Weekday) -> List<Weekday> {
  Weekday.all.filter(it => days.has(it) != (it == day))
}

fn Model.set_days_off(edit self, take theirs: List<Weekday>, take farms: List<Weekday>) -> Bool {
  if Set.of(theirs + farms).size > 5 { return false }
  (@days_off, @farm_days_off) = (theirs, farms)
  true
}

// Returns whether the step is allowed.
fn Model.apply(edit self, step: Step) -> Bool {
  match step {
    :order(day) => return @add_order(day)
    :import_orders(days) => for day in reverse days.sorted() { _ = @add_order(day) }
    :remove_order(day) if not @orders.has(day) => {}
    :remove_order(day) if @open is none => {
      @orders.retain(it => it != day)
      _ = @reopen(false)
    }
    :call(day, outcome) => if outcome is not :no_answer { @calls.push(day) }
    :close_for(day) => @closed_days.extend([day, day + 1, day + 2])
    :close_farm_for(day) => @farm_closures.push(day)
    :remove_farm_closure => {
      @farm_closures.sort()
      _ = @farm_closures.pop()
    }
    :switch_day_off(day) => return @set_days_off(switched(@days_off, day), @farm_days_off)
    :switch_farm_day_off(day) => return @set_days_off(@days_off, switched(@farm_days_off, day))
    :assign if @open is none and @status() is :quiet | :late => @open = Job {
      since: @orders[@orders.size - 1],
      began_on: @today,
    }
    :call_off => return @open.take() is not none
    :lose => {
      job = @open.take() else return false
      @ended.push(Job { ..job, is_lost: true, ended_on: @today })
    }
    :reopen => return @reopen(true)
    :next_day => @today += 1
    else => return false
  }

  true
}

// Most steps are near the newest order, so that follow-ups keep ending and being reopened.
fn draw_step(edit dice: random.Rng, orders: [Int], today: Int) -> Step {
  newest = orders.last() else -30
  near = min(today, newest - 3 + dice.below(8))
  match dice.below(32) {
    0..=3 => :order(near)
    4 => :import_orders([near, newest - dice.below(12), near])
    5..=9 => :remove_order(orders.get(orders.size - 1 - dice.below(2)) else near)
    10 => :call(near, CallResult.all[dice.below(3)])
    11 => :close_for(-dice.below(60))
    12..=15 => :assign
    16 => :call_off
    17 | 18 => :lose
    19 => :order(today - dice.below(3))
    20..=23 if today < 25 => :next_day  // A session lasts 30 days.
    25 => :close_farm_for(today - dice.below(60))
    26 => :remove_farm_closure
    27..=29 => :switch_day_off(Weekday.all[dice.below(7)])
    30 | 31 => :switch_farm_day_off(Weekday.all[dice.below(7)])
    else => :reopen
  }
}

fn switching(saved: DaysOff, day: Weekday) -> Edit<DaysOff> {
  chosen = switched(Weekday.all.filter(it => saved.has(it)), day)
  Edit.of(saved, off_on(chosen.map(it => Text(it.short)).join(" ")))
}

fn take_step(farm: Farm, buyer: Str, step: Step) {
  open = farm.owner.send(Server.buyers.profile(buyer)).follow_up?.id else ""
  match step {
    :order(day) => farm.marek.send(Server.orders.record(buyer, date_of(day), ""))
    :import_orders(days) => {
      lines = days.map(day => SheetOrder { buyer: "Bistro", day: date_of(day) })
      _ = farm.owner.send(Server.importing.add_orders(lines))
    }
    :remove_order(day) => farm.owner.send(Server.orders.remove(buyer, date_of(day)))
    :call(day, outcome) => farm.ania.send(Server.check_ins.record(buyer, date_of(day), outcome, ""))
    :close_for(day) =>
      farm.ania.send(Server.closures.add(buyer, date_of(day), date_of(day + 2), ""))
    :close_farm_for(day) =>
      farm.owner.send(Server.farm_calendar.add_closure(date_of(day), date_of(day + 3), ""))
    :remove_farm_closure => {
      latest = farm.owner.send(Server.farm_calendar.list_closures()).first()?.id else ""
      farm.owner.send(Server.farm_calendar.remove_closure(latest))
    }
    :switch_day_off(day) => {
      saved = farm.ania.send(Server.days_off.of_buyer(buyer)).days_off
      _ = farm.ania.send(Server.days_off.set(buyer, switching(saved, day)))
    }
    :switch_farm_day_off(day) => {
      saved = farm.owner.send(Server.farm_calendar.weekly())
      _ = farm.owner.send(Server.farm_calendar.set_weekly(switching(saved, day)))
    }
    :assign => farm.owner.send(Server.follow_ups.assign(buyer, farm.ania_id))
    :call_off => farm.owner.send(Server.follow_ups.call_off(buyer, open))
    :lose => farm.ania.send(Server.losses.mark_lost(buyer, open, :price, ""))
    :reopen => {
      lost = farm.owner.send(Server.losses.current(buyer))?.id else ""
      farm.owner.send(Server.losses.reopen(buyer, lost))
    }
    :next_day => move_clock(24h)
  }
}

fn expect_agreement(farm: Farm, buyer: Str, model: Model) {
  profile = farm.marek.send(Server.buyers.profile(buyer))
  expect profile.standing.status == model.status()
  if profile.standing.rhythm is some(rhythm) {
    expect (profile.standing.gaps.map(gap => gap.days), Int(rhythm.silence))
      == model.gaps_and_silence()
    since = model.orders[model.orders.size - 1] + 1
    expect profile.standing.left_out_of_silence
      == List
        .filled_by(model.today + 1 - since, i => since + i)
        .count(day => model.is_left_out(day))
  }

  expect (profile.follow_up is none) == (model.open is none)
  listed = farm.marek.send(Server.quiet.ranking()).flagged
  expect listed.any(it => it.id == buyer) == (model.status() is :quiet | :late)
  shown = farm.owner.send(Server.results.within(:all_time))
  expect shown.map(it => (it.outcome, it.day, it.calls))
    == model.results().map(((outcome, day, calls)) => (outcome, date_of(day), calls))
}

test "a buyer's status and results are the model's, whatever is entered or removed" (seed: u32)
    with scenarios {
  set_time_limit(5m)
  at_the_farm(farm => {
    buyer = farm.buyer("Bistro", ordered: [30, 33, 37, 39])
    _ = farm.followed_up("Bystander")
    var model = Model { orders: [-39, -37, -33, -30] }, dice = random.new(seed)
    for _ in 0..128 {
      step = draw_step(edit dice, model.orders, model.today)
      if model.apply(step) {
        take_step(farm, buyer, step)
      } else {
        expect take_step(farm, buyer, step) fails e and e.kind is :invalid
      }

      expect_agreement(farm, buyer, model)
    }
  })
}
