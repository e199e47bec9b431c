// The rules that every change has to follow. They run after each one, and if any is broken, nothing
// is saved. Each `proved require` has `stet prove` show that no mutation ever gets that far.
part of state

pub State is saved_state.Stored {
  keeps_members = true
  keeps_jobs = true
  staff_role = Role.owner.rank()

  fn rules(before: State, after: State, edit tx: Tx) {
    // A new table won't compile until it's listed here, as a reminder to give it rules.
    State {
      names: _,
      buyers: _,
      orders: _,
      closures: _,
      check_ins: _,
      open_follow_ups: _,
      closed_follow_ups: _,
      explanations: _,
      weeks: _,
      farm_week,
      farm_closures,
    } = after

    today = calendar.farm_date(tx.now)
    rules_on_names(before, after, edit tx)
    rules_on_deleting(before, after, edit tx)
    rules_on_entries(before, after, edit tx, today)
    rules_on_orders_in_follow_ups(before, after, edit tx)
    rules_on_assigning(before, after, edit tx, today)
    rules_on_losses(before, after, edit tx)
    rules_on_ended_follow_ups(before, after, edit tx, today)

    // Keep one rule here. A function with no `proved require` of its own would have to prove those
    // of the groups above, where this one passes them on to each mutation.
    is_same_calendar = farm_week == before.farm_week
      and farm_closures.all_changes(before.farm_closures, (_, was, now) => was == now)
    only_owner_changes_calendar = tx.keeps_rule(
      "only the owner changes the farm's calendar",
      is_same_calendar or roles.is_owner(tx.role),
    )
    proved require only_owner_changes_calendar
  }

  // A new release also tests this on the rows that it starts with.
  fn invariants(before: State, after: State, edit checks: saved_state.Checks) {
    have_buyers = adds_only_to_buyers_in_the_book(before, after)
    entries_have_buyers = checks.keeps_rule("every entry is for a buyer in the book", have_buyers)
    proved require entries_have_buyers

    have_three_orders = follows_up_only_with_three_orders(before, after)
    followed_up_have_three_orders =
      checks.keeps_rule("a buyer who is followed up has three orders", have_three_orders)
    proved require followed_up_have_three_orders

    are_waiting = follows_up_only_on_last_order(before, after)
    followed_up_are_silent =
      checks.keeps_rule("a buyer who is followed up hasn't ordered since", are_waiting)
    proved require followed_up_are_silent

    are_apart = keeps_open_and_ended_apart(before, after)
    none_is_open_and_ended = checks.keeps_rule("no follow-up is both open and ended", are_apart)
    proved require none_is_open_and_ended

    are_explained = explains_each_loss(before, after)
    losses_have_reasons =
      checks.keeps_rule("every loss has a reason, and nothing else has", are_explained)
    proved require losses_have_reasons

    have_two = leaves_everyone_two_days(before, after)
    two_days_are_left =
      checks.keeps_rule("every buyer has two days a week that aren't days off", have_two)
    proved require two_days_are_left

    // Those look only at the rows that changed, and this shows that they keep `is_valid` true of
    // all. The first line tells the prover which two it rests on.
    prove if checks.have_passed() { are_waiting and have_two }
    proved require if before.is_valid() and checks.have_passed() { after.is_valid() }
  }
}

// ## Names

fn rules_on_names(before: State, after: State, edit tx: Tx) {
  is_own = after.names.all_changes(before.names, (id, _, _) => id == tx.user_id)
  only_owner_names_others =
    tx.keeps_rule("only the owner can set someone else's name", is_own or roles.is_owner(tx.role))
  proved require only_owner_names_others

  // These aren't invariants, since an earlier release may have saved twins and blank names.
  people_get_free_names = tx.keeps_rule(
    "nobody gets a name that someone else has",
    gives_people_only_free_names(before, after),
  )
  proved require people_get_free_names

  buyers_get_free_names = tx.keeps_rule(
    "no buyer gets a name that another has",
    gives_buyers_only_free_names(before, after),
  )
  proved require buyers_get_free_names

  names_are_visible = tx.keeps_rule(
    "nobody gets a name with nothing visible",
    gives_only_visible_names(before, after),
  )
  proved require names_are_visible
}

// Someone who respells their name doesn't get a new one.
fn gives_people_only_free_names(before: State, after: State) -> Bool {
  after.names.all_changes(before.names, (id, was, now) => {
    given = now else return true
    if was is some(old_name) and is_same_spelling(old_name, given) { return true }
    everyone = after.names.all().to_list()
    prove every (other, name) in everyone { after.names.row(other) == name }
    everyone.all(((other, name)) => other == id or name_key(name) != name_key(given))
  })
}

fn gives_buyers_only_free_names(before: State, after: State) -> Bool {
  after.buyers.all_changes(before.buyers, (id, was, now) => {
    given = now?.details.name else return true
    if was is some(buyer) and is_same_spelling(buyer.details.name, given) { return true }
    after.buyers_named(given).all(((other, _)) => other == id)
  })
}

fn gives_only_visible_names(before: State, after: State) -> Bool {
  after.names.all_changes(before.names, (_, was, now) => is_kept_or_visible(was, now))
    and after.buyers.all_changes(
      before.buyers,
      (_, was, now) => is_kept_or_visible(was?.details.name, now?.details.name),
    )
}

fn is_kept_or_visible(was: Str?, now: Str?) -> Bool {
  given = now else return true
  shows_something(given) or (was is some(old_name) and is_same_spelling(old_name, given))
}

// ## Deleting a buyer

fn rules_on_deleting(before: State, after: State, edit tx: Tx) {
  none_deleted = after.buyers.all_changes(before.buyers, (_, _, buyer) => buyer is not none)
  only_owner_deletes =
    tx.keeps_rule("only the owner deletes a buyer", none_deleted or roles.is_owner(tx.role))
  proved require only_owner_deletes

  is_all_gone = after.buyers.all_changes(
    before.buyers,
    (id, _, buyer) => buyer is not none or after.has_nothing_on(id),
  )
  nothing_is_left_behind = tx.keeps_rule("a deleted buyer leaves nothing behind", is_all_gone)
  proved require nothing_is_left_behind
}

fn State.has_nothing_on(self, buyer_id: Str) -> Bool {
  @orders.count_under(buyer_id) == 0
    and @closures.count_under(buyer_id) == 0
    and @check_ins.count_under(buyer_id) == 0
    and not @open_follow_ups.has(buyer_id)
    and @closed_follow_ups.count_under(buyer_id) == 0
    and @explanations.count_under(buyer_id) == 0
    and not @weeks.has(buyer_id)
}

// ## Who enters what, and its dates

fn rules_on_entries(before: State, after: State, edit tx: Tx, today: Date) {
  authors_are_true = tx.keeps_rule(
    "nobody records anything in someone else's name",
    is_entered_in_own_name(before, after, tx),
  )
  proved require authors_are_true

  sellers_remove_only_own = tx.keeps_rule(
    "a seller removes only what they entered",
    removes_only_own_entries(before, after, tx) or roles.is_owner(tx.role),
  )
  proved require sellers_remove_only_own

  dates_have_come =
    tx.keeps_rule("no order or call is dated in the future", is_dated_by(before, after, today))
  proved require dates_have_come

  years_are_likely = tx.keeps_rule(
    "no order is before 2000, and no closure is over a year",
    has_no_slip_in_the_year(before, after),
  )
  proved require years_are_likely
}

// Editing a colleague's entry would put words in their mouth too.
fn is_entered_in_own_name(before: State, after: State, tx: Tx) -> Bool {
  me = tx.user_id
  after.orders.all_changes(before.orders, (_, _, order) => order is none or order?.entered_by == me)
    and after.check_ins.all_changes(
      before.check_ins,
      (_, _, call) => call is none or call?.entered_by == me,
    )
    and after.closed_follow_ups.all_new_values(
      before.closed_follow_ups,
      closed => closed.closed_by,
      id => id == me,
    )
    and after.explanations.all_new_values(before.explanations, row => row.owner, id => id == me)
}

fn removes_only_own_entries(before: State, after: State, tx: Tx) -> Bool {
  after.orders.all_old_rows(before.orders, order => order.entered_by == tx.user_id)
    and after.check_ins.all_old_rows(before.check_ins, call => call.entered_by == tx.user_id)
}

fn is_dated_by(before: State, after: State, today: Date) -> Bool {
  after.orders.all_changes(before.orders, (key, _, order) => order is none or key.1 <= today)
    and after.check_ins.all_changes(
      before.check_ins,
      (key, _, call) => call is none or key.1 <= today,
    )
}

fn has_no_slip_in_the_year(before: State, after: State) -> Bool {
  after.orders.all_changes(before.orders, (key, _, order) => order is none or key.1.year >= 2000)
    and after.closures.all_changes(before.closures, (_, _, now) => is_within_a_year(now))
    and after.farm_closures.all_changes(before.farm_closures, (_, _, now) => is_within_a_year(now))
}

fn is_within_a_year(row: Closure?) -> Bool {
  row is not some(closure) or time.days_between(closure.first, closure.last) < 366
}

// ## The invariants

spec fn State.is_valid(self) -> Bool { @chases_only_the_silent() and @gives_everyone_two_days() }

// A buyer who has no row, as when they've just been added, has the farm's two days.
spec fn State.gives_everyone_two_days(self) -> Bool {
  @farm_week.days_off.leaves_two_days() and every id: Text {
    if @weeks.row(id) is some(week) { week.days_off.union(@farm_week.days_off).leaves_two_days() }
  }
}

// Nobody is chased, and so nobody can be marked lost, once they have ordered again.
spec fn State.chases_only_the_silent(self) -> Bool {
  every key: (Text, Date) {
    if @orders.row(key) is not none and @open_follow_ups.row(key.0) is some(open) {
      key.1 <= open.last_order
    }
  }
}

pub proof fn new_state_is_valid() { claim State {}.is_valid() }

fn adds_only_to_buyers_in_the_book(before: State, after: State) -> Bool {
  buyers = after.buyers
  after.orders.all_changes(before.orders, (key, _, now) => now is none or buyers.has(key.0))
    and after.closures.all_changes(
      before.closures,
      (key, _, now) => now is none or buyers.has(key.0),
    )
    and after.check_ins.all_changes(
      before.check_ins,
      (key, _, now) => now is none or buyers.has(key.0),
    )
    and after.open_follow_ups.all_changes(
      before.open_follow_ups,
      (id, was, _) => was is not none or buyers.has(id),
    )
    and after.closed_follow_ups.all_changes(
      before.closed_follow_ups,
      (key, _, now) => now is none or buyers.has(key.0),
    )
    and after.weeks.all_changes(before.weeks, (id, _, now) => now is none or buyers.has(id))
}

// This can be broken by a change to a buyer's days off, or to the farm's. A buyer who has none of
// their own is left what the farm is.
fn leaves_everyone_two_days(before: State, after: State) -> Bool {
  farm = after.farm_week.days_off
  changed_have_two = after.weeks.all_changes(before.weeks, (_, _, now) => {
    now is not some(week) or week.days_off.union(farm).leaves_two_days()
  })

  changed_have_two and (farm == before.farm_week.days_off or after.has_two_days_for_all())
}

fn State.has_two_days_for_all(self) -> Bool {
  claim result == @gives_everyone_two_days()

  (farm, rows) = (@farm_week.days_off, @weeks.all().to_list())
  prove every (id, week) in rows { @weeks.row(id) == week }
  farm.leaves_two_days() and rows.all(((_, week)) => week.days_off.union(farm).leaves_two_days())
}
