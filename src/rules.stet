// The rules that every change has to follow. They run after each one, and if any is broken, nothing
// is saved. Each `proved require` has `stet prove` show that no mutation ever gets that far.
part of state

pub State is saved_state.Stored {
  keeps_members = true
  keeps_jobs = true
  staff_role = Role.owner.rank()

  fn rules(before: State, after: State, edit tx: Tx) {
    // A new table won't compile until it's listed here, as a reminder to give it rules.
    State {
      names,
      buyers,
      orders: _,
      closures: _,
      check_ins: _,
      open_follow_ups: _,
      closed_follow_ups: _,
      explanations: _,
    } = after

    is_owner = roles.is_owner(tx.role)

    only_own_name = names.all_changes(before.names, (id, _, _) => id == tx.user_id)
    tx.guard_rule("only the owner can set someone else's name", only_own_name or is_owner)

    none_deleted = buyers.all_changes(before.buyers, (_, _, buyer) => buyer is not none)
    kept_buyers = tx.keeps_rule("only the owner deletes a buyer", none_deleted or is_owner)
    proved require kept_buyers

    is_all_gone = buyers.all_changes(
      before.buyers,
      (id, _, buyer) => buyer is not none or after.has_nothing_on(id),
    )
    kept_tidy = tx.keeps_rule("a deleted buyer leaves nothing behind", is_all_gone)
    proved require kept_tidy

    in_own_name = is_entered_in_own_name(before, after, tx)
    kept_names = tx.keeps_rule("nobody records anything in someone else's name", in_own_name)
    proved require kept_names

    only_own = removes_only_own_entries(before, after, tx) or is_owner
    kept_entries = tx.keeps_rule("a seller removes only what they entered", only_own)
    proved require kept_entries

    has_come = is_dated_by(before, after, calendar.farm_date(tx.now))
    kept_dates = tx.keeps_rule("no order or call is dated in the future", has_come)
    proved require kept_dates

    is_closed = orders_close_follow_ups(before, after)
    kept_closing = tx.keeps_rule("an order closes the open follow-up", is_closed)
    proved require kept_closing

    may_assign = is_owner or assigns_nobody(before, after)
    kept_assigning = tx.keeps_rule("only the owner assigns a buyer or calls that off", may_assign)
    proved require kept_assigning

    were_open = loses_only_open_follow_ups(before, after)
    kept_losing = tx.keeps_rule("only an open follow-up can be marked lost", were_open)
    proved require kept_losing

    may_lose = is_owner or loses_only_own_follow_ups(before, after, tx)
    kept_losers = tx.keeps_rule("only its seller or the owner marks a follow-up lost", may_lose)
    proved require kept_losers
  }

  // A new release also tests this on the rows that it starts with.
  fn invariants(before: State, after: State, edit checks: saved_state.Checks) {
    have_rhythms = follows_up_only_with_three_orders(before, after)
    kept_three = checks.keeps_rule("a buyer who is followed up has three orders", have_rhythms)
    proved require kept_three

    are_explained = explains_each_loss(before, after)
    kept_reasons = checks.keeps_rule("every lost buyer has a reason", are_explained)
    proved require kept_reasons
  }
}

fn State.has_nothing_on(self, buyer_id: Str) -> Bool {
  @orders.count_under(buyer_id) == 0
    and @closures.count_under(buyer_id) == 0
    and @check_ins.count_under(buyer_id) == 0
    and not @open_follow_ups.has(buyer_id)
    and @closed_follow_ups.count_under(buyer_id) == 0
    and @explanations.count_under(buyer_id) == 0
}

fn is_entered_in_own_name(before: State, after: State, tx: Tx) -> Bool {
  after.orders.all_new_values(before.orders, order => order.entered_by, id => id == tx.user_id)
    and after.check_ins.all_new_values(
      before.check_ins,
      call => call.entered_by,
      id => id == tx.user_id,
    )
    and after.closed_follow_ups.all_new_values(
      before.closed_follow_ups,
      closed => closed.closed_by,
      id => id == tx.user_id,
    )
    and after.explanations.all_new_values(
      before.explanations,
      row => row.owner,
      id => id == tx.user_id,
    )
}

fn removes_only_own_entries(before: State, after: State, tx: Tx) -> Bool {
  after.orders.all_old_rows(before.orders, order => order.entered_by == tx.user_id)
    and after.check_ins.all_old_rows(before.check_ins, call => call.entered_by == tx.user_id)
}

fn is_dated_by(before: State, after: State, today: Date) -> Bool {
  after.orders.all_changes(before.orders, (key, _, order) => order is none or key.1 <= today)
    and after.check_ins.all_changes(
      before.check_ins,
      (key, _, call) => call is none or key.1 <= today,
    )
}

fn orders_close_follow_ups(before: State, after: State) -> Bool {
  after.orders.all_changes(before.orders, ((buyer_id, _), _, order) => {
    if order is none { return true }
    if after.open_follow_ups.has(buyer_id) { return false }
    was_open = before.open_follow_ups.get(buyer_id) else return true
    after.closed_follow_ups.get((buyer_id, was_open.id))?.ending == :ordered
  })
}

// A follow-up may still be closed, or go back to its seller if the order that closed it is removed.
fn assigns_nobody(before: State, after: State) -> Bool {
  after.open_follow_ups.all_changes(
    before.open_follow_ups,
    (buyer_id, was, now) => match (was, now) {
      (some(ended), none) => after.closed_follow_ups.has((buyer_id, ended.id))
      (none, some(reopened)) => {
        closed = before.closed_follow_ups.get((buyer_id, reopened.id)) else return false
        closed.ending is :ordered and closed.follow_up.seller_id == reopened.seller_id
      }
      else => false
    },
  )
}

// This can be broken by opening a follow-up, or by removing an order.
fn follows_up_only_with_three_orders(before: State, after: State) -> Bool {
  after.open_follow_ups.all_changes(before.open_follow_ups, (buyer_id, was, now) => {
    was is not none or now is none or after.orders.count_under(buyer_id) >= 3
  })
    and after.orders.all_changes(before.orders, ((buyer_id, _), _, _) => {
      not after.open_follow_ups.has(buyer_id) or after.orders.count_under(buyer_id) >= 3
    })
}

fn loses_only_open_follow_ups(before: State, after: State) -> Bool {
  after.closed_follow_ups.all_changes(before.closed_follow_ups, ((buyer_id, id), _, closed) => {
    closed?.ending != :lost
      or (before.open_follow_ups.get(buyer_id)?.id == id
        and not after.open_follow_ups.has(buyer_id))
  })
}

fn loses_only_own_follow_ups(before: State, after: State, tx: Tx) -> Bool {
  after.closed_follow_ups.all_changes(before.closed_follow_ups, ((buyer_id, _), _, closed) => {
    closed?.ending != :lost or before.open_follow_ups.get(buyer_id)?.seller_id == tx.user_id
  })
}

// This can be broken by marking a follow-up lost, or by removing its explanation.
fn explains_each_loss(before: State, after: State) -> Bool {
  after.closed_follow_ups.all_changes(before.closed_follow_ups, (key, _, closed) => {
    closed?.ending != :lost or after.explanations.has(key)
  })
    and after.explanations.all_changes(before.explanations, (key, _, explanation) => {
      explanation is not none or after.closed_follow_ups.get(key)?.ending != :lost
    })
}
