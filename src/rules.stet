// The rules that every change has to follow. They run after each one, and if any is broken, nothing
// is saved. Each `proved require` has `stet prove` show that no mutation ever gets that far.
part of state

pub State is saved_state.Stored {
  keeps_members = true
  keeps_jobs = true
  staff_role = Role.owner.rank()

  fn rules(before: State, after: State, edit tx: Tx) {
    // A new table won't compile until it's listed here, as a reminder to give it rules.
    State { names, buyers, orders: _, closures: _ } = after
    is_owner = roles.is_owner(tx.role)

    only_own_name = names.all_changes(before.names, (id, _, _) => id == tx.user_id)
    tx.guard_rule("only the owner can set someone else's name", only_own_name or is_owner)

    none_deleted = buyers.all_changes(before.buyers, (_, _, buyer) => buyer is not none)
    kept_buyers = tx.keeps_rule("only the owner deletes a buyer", none_deleted or is_owner)
    proved require kept_buyers

    in_own_name = is_entered_in_own_name(before, after, tx)
    kept_names = tx.keeps_rule("nobody records anything in someone else's name", in_own_name)
    proved require kept_names

    only_own = removes_only_own_entries(before, after, tx) or is_owner
    kept_entries = tx.keeps_rule("a seller removes only what they entered", only_own)
    proved require kept_entries

    has_come = is_dated_by(before, after, calendar.farm_date(tx.now))
    kept_dates = tx.keeps_rule("no order or call is dated in the future", has_come)
    proved require kept_dates
  }
}

fn is_entered_in_own_name(before: State, after: State, tx: Tx) -> Bool {
  after.orders.all_new_values(before.orders, order => order.entered_by, id => id == tx.user_id)
}

fn removes_only_own_entries(before: State, after: State, tx: Tx) -> Bool {
  after.orders.all_old_rows(before.orders, order => order.entered_by == tx.user_id)
}

fn is_dated_by(before: State, after: State, today: Date) -> Bool {
  after.orders.all_changes(before.orders, (key, _, order) => order is none or key.1 <= today)
}
