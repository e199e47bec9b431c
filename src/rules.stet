// The rules that every change has to follow. They run after each one, and if any is broken, nothing
// is saved. Each `proved require` has `stet prove` show that no mutation ever gets that far.
part of state

pub State is saved_state.Stored {
  keeps_members = true
  keeps_jobs = true
  staff_role = Role.owner.rank()

  fn rules(before: State, after: State, edit tx: Tx) {
    // A new table won't compile until it's listed here, as a reminder to give it rules.
    State {
      names,
      buyers,
      orders: _,
      closures: _,
      check_ins: _,
      open_follow_ups: _,
      closed_follow_ups: _,
      explanations: _,
      weeks: _,
      farm_week,
      farm_closures,
    } = after

    is_owner = roles.is_owner(tx.role)
    today = calendar.farm_date(tx.now)

    only_own_name = names.all_changes(before.names, (id, _, _) => id == tx.user_id)
    kept_own_name =
      tx.keeps_rule("only the owner can set someone else's name", only_own_name or is_owner)
    proved require kept_own_name

    // These aren't invariants, since an earlier release may have saved twins and blank names.
    were_free = gives_people_only_free_names(before, after)
    kept_distinct = tx.keeps_rule("nobody gets a name that someone else has", were_free)
    proved require kept_distinct

    are_new = gives_buyers_only_free_names(before, after)
    kept_single = tx.keeps_rule("no buyer gets a name that another has", are_new)
    proved require kept_single

    can_be_seen = gives_only_visible_names(before, after)
    kept_visible = tx.keeps_rule("nobody gets a name with nothing visible", can_be_seen)
    proved require kept_visible

    none_deleted = buyers.all_changes(before.buyers, (_, _, buyer) => buyer is not none)
    kept_buyers = tx.keeps_rule("only the owner deletes a buyer", none_deleted or is_owner)
    proved require kept_buyers

    is_all_gone = buyers.all_changes(
      before.buyers,
      (id, _, buyer) => buyer is not none or after.has_nothing_on(id),
    )
    kept_tidy = tx.keeps_rule("a deleted buyer leaves nothing behind", is_all_gone)
    proved require kept_tidy

    is_same_calendar = farm_week == before.farm_week
      and farm_closures.all_changes(before.farm_closures, (_, was, now) => was == now)
    kept_calendar =
      tx.keeps_rule("only the owner changes the farm's calendar", is_same_calendar or is_owner)
    proved require kept_calendar

    in_own_name = is_entered_in_own_name(before, after, tx)
    kept_names = tx.keeps_rule("nobody records anything in someone else's name", in_own_name)
    proved require kept_names

    only_own = removes_only_own_entries(before, after, tx) or is_owner
    kept_entries = tx.keeps_rule("a seller removes only what they entered", only_own)
    proved require kept_entries

    has_come = is_dated_by(before, after, today)
    kept_dates = tx.keeps_rule("no order or call is dated in the future", has_come)
    proved require kept_dates

    are_likely = has_no_slip_in_the_year(before, after)
    kept_years = tx.keeps_rule("no order is before 2000, and no closure is over a year", are_likely)
    proved require kept_years

    is_closed = orders_close_follow_ups(before, after)
    kept_closing = tx.keeps_rule("an order closes the open follow-up", is_closed)
    proved require kept_closing

    are_all_there = keeps_orders_while_followed_up(before, after)
    kept_past = tx.keeps_rule("no order is removed during a follow-up", are_all_there)
    proved require kept_past

    have_ordered = closes_as_ordered_only_by_order(before, after)
    kept_ordered = tx.keeps_rule("only an order closes a follow-up as ordered", have_ordered)
    proved require kept_ordered

    are_silent = reopens_only_without_order(before, after)
    kept_reopening = tx.keeps_rule("a follow-up isn't reopened after an order", are_silent)
    proved require kept_reopening

    may_assign = is_owner or assigns_nobody(before, after)
    kept_assigning = tx.keeps_rule("only the owner assigns a buyer or calls that off", may_assign)
    proved require kept_assigning

    are_flagged = assigns_only_flagged_buyers(before, after, today)
    kept_flags = tx.keeps_rule("only a flagged buyer is assigned", are_flagged)
    proved require kept_flags

    were_open = loses_only_open_follow_ups(before, after)
    kept_losing = tx.keeps_rule("only an open follow-up can be marked lost", were_open)
    proved require kept_losing

    may_lose = is_owner or loses_only_own_follow_ups(before, after, tx)
    kept_losers = tx.keeps_rule("only its seller or the owner marks a follow-up lost", may_lose)
    proved require kept_losers

    is_same_job = hands_over_only_the_seller(before, after)
    kept_handing = tx.keeps_rule("handing over changes only the seller", is_same_job)
    proved require kept_handing

    are_as_they_were = ends_follow_ups_as_they_were(before, after, today)
    kept_ending =
      tx.keeps_rule("a follow-up ends today, with the seller who has it", are_as_they_were)
    proved require kept_ending

    are_fixed = keeps_ended_follow_ups(before, after)
    kept_results = tx.keeps_rule("an ended follow-up is never changed or dropped", are_fixed)
    proved require kept_results

    are_as_written = after.explanations.all_changes(
      before.explanations,
      (_, was, now) => was is none or now is none,
    )
    kept_wording = tx.keeps_rule("the reason for a loss is never rewritten", are_as_written)
    proved require kept_wording
  }

  // A new release also tests this on the rows that it starts with.
  fn invariants(before: State, after: State, edit checks: saved_state.Checks) {
    have_buyers = adds_only_to_buyers_in_the_book(before, after)
    kept_in_book = checks.keeps_rule("every entry is for a buyer in the book", have_buyers)
    proved require kept_in_book

    have_rhythms = follows_up_only_with_three_orders(before, after)
    kept_three = checks.keeps_rule("a buyer who is followed up has three orders", have_rhythms)
    proved require kept_three

    are_waiting = follows_up_only_on_last_order(before, after)
    kept_waiting = checks.keeps_rule("a buyer who is followed up hasn't ordered since", are_waiting)
    proved require kept_waiting

    are_apart = keeps_open_and_ended_apart(before, after)
    kept_apart = checks.keeps_rule("no follow-up is both open and ended", are_apart)
    proved require kept_apart

    are_explained = explains_each_loss(before, after)
    kept_reasons = checks.keeps_rule("every loss has a reason, and nothing else has", are_explained)
    proved require kept_reasons

    have_two = leaves_everyone_two_days(before, after)
    kept_two = checks.keeps_rule("every buyer has two days a week that aren't days off", have_two)
    proved require kept_two

    // Those look only at the rows that changed, and this shows that they keep `is_valid` true of
    // all. The first line tells the prover which two it rests on.
    prove if checks.have_passed() { are_waiting and have_two }
    proved require if before.is_valid() and checks.have_passed() { after.is_valid() }
  }
}

spec fn State.is_valid(self) -> Bool { @chases_only_the_silent() and @gives_everyone_two_days() }

// A buyer who has no row, as when they've just been added, has the farm's two days.
spec fn State.gives_everyone_two_days(self) -> Bool {
  @farm_week.days_off.leaves_two_days() and every id: Text {
    if @weeks.row(id) is some(week) { week.days_off.union(@farm_week.days_off).leaves_two_days() }
  }
}

// Nobody is chased, and so nobody can be marked lost, once they have ordered again.
spec fn State.chases_only_the_silent(self) -> Bool {
  every key: (Text, Date) {
    if @orders.row(key) is not none and @open_follow_ups.row(key.0) is some(open) {
      key.1 <= open.last_order
    }
  }
}

pub proof fn new_state_is_valid() { claim State {}.is_valid() }

fn State.has_nothing_on(self, buyer_id: Str) -> Bool {
  @orders.count_under(buyer_id) == 0
    and @closures.count_under(buyer_id) == 0
    and @check_ins.count_under(buyer_id) == 0
    and not @open_follow_ups.has(buyer_id)
    and @closed_follow_ups.count_under(buyer_id) == 0
    and @explanations.count_under(buyer_id) == 0
    and not @weeks.has(buyer_id)
}

fn adds_only_to_buyers_in_the_book(before: State, after: State) -> Bool {
  buyers = after.buyers
  after.orders.all_changes(before.orders, (key, _, now) => now is none or buyers.has(key.0))
    and after.closures.all_changes(
      before.closures,
      (key, _, now) => now is none or buyers.has(key.0),
    )
    and after.check_ins.all_changes(
      before.check_ins,
      (key, _, now) => now is none or buyers.has(key.0),
    )
    and after.open_follow_ups.all_changes(
      before.open_follow_ups,
      (id, was, _) => was is not none or buyers.has(id),
    )
    and after.closed_follow_ups.all_changes(
      before.closed_follow_ups,
      (key, _, now) => now is none or buyers.has(key.0),
    )
    and after.weeks.all_changes(before.weeks, (id, _, now) => now is none or buyers.has(id))
}

// This can be broken by a change to a buyer's days off, or to the farm's. A buyer who has none of
// their own is left what the farm is.
fn leaves_everyone_two_days(before: State, after: State) -> Bool {
  farm = after.farm_week.days_off
  changed_have_two = after.weeks.all_changes(before.weeks, (_, _, now) => {
    now is not some(week) or week.days_off.union(farm).leaves_two_days()
  })

  changed_have_two and (farm == before.farm_week.days_off or after.has_two_days_for_all())
}

fn State.has_two_days_for_all(self) -> Bool {
  claim result == @gives_everyone_two_days()

  (farm, rows) = (@farm_week.days_off, @weeks.all().to_list())
  prove every (id, week) in rows { @weeks.row(id) == week }
  farm.leaves_two_days() and rows.all(((_, week)) => week.days_off.union(farm).leaves_two_days())
}

// Someone who respells their name doesn't get a new one.
fn gives_people_only_free_names(before: State, after: State) -> Bool {
  after.names.all_changes(before.names, (id, was, now) => {
    given = now else return true
    if was is some(old_name) and is_same_spelling(old_name, given) { return true }
    everyone = after.names.all().to_list()
    prove every (other, name) in everyone { after.names.row(other) == name }
    everyone.all(((other, name)) => other == id or name_key(name) != name_key(given))
  })
}

fn gives_buyers_only_free_names(before: State, after: State) -> Bool {
  after.buyers.all_changes(before.buyers, (id, was, now) => {
    given = now?.details.name else return true
    if was is some(buyer) and is_same_spelling(buyer.details.name, given) { return true }
    after.buyers_named(given).all(((other, _)) => other == id)
  })
}

fn gives_only_visible_names(before: State, after: State) -> Bool {
  after.names.all_changes(before.names, (_, was, now) => is_kept_or_visible(was, now))
    and after.buyers.all_changes(
      before.buyers,
      (_, was, now) => is_kept_or_visible(was?.details.name, now?.details.name),
    )
}

fn is_kept_or_visible(was: Str?, now: Str?) -> Bool {
  given = now else return true
  shows_something(given) or (was is some(old_name) and is_same_spelling(old_name, given))
}

// Editing a colleague's entry would put words in their mouth too.
fn is_entered_in_own_name(before: State, after: State, tx: Tx) -> Bool {
  me = tx.user_id
  after.orders.all_changes(before.orders, (_, _, order) => order is none or order?.entered_by == me)
    and after.check_ins.all_changes(
      before.check_ins,
      (_, _, call) => call is none or call?.entered_by == me,
    )
    and after.closed_follow_ups.all_new_values(
      before.closed_follow_ups,
      closed => closed.closed_by,
      id => id == me,
    )
    and after.explanations.all_new_values(before.explanations, row => row.owner, id => id == me)
}

fn removes_only_own_entries(before: State, after: State, tx: Tx) -> Bool {
  after.orders.all_old_rows(before.orders, order => order.entered_by == tx.user_id)
    and after.check_ins.all_old_rows(before.check_ins, call => call.entered_by == tx.user_id)
}

fn is_dated_by(before: State, after: State, today: Date) -> Bool {
  after.orders.all_changes(before.orders, (key, _, order) => order is none or key.1 <= today)
    and after.check_ins.all_changes(
      before.check_ins,
      (key, _, call) => call is none or key.1 <= today,
    )
}

fn has_no_slip_in_the_year(before: State, after: State) -> Bool {
  after.orders.all_changes(before.orders, (key, _, order) => order is none or key.1.year >= 2000)
    and after.closures.all_changes(before.closures, (_, _, now) => is_within_a_year(now))
    and after.farm_closures.all_changes(before.farm_closures, (_, _, now) => is_within_a_year(now))
}

fn is_within_a_year(row: Closure?) -> Bool {
  row is not some(closure) or time.days_between(closure.first, closure.last) < 366
}
