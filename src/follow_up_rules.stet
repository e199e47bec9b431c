// The groups of rules in rules.stet that are about a follow-up, from when it's opened until after
// it has ended.
part of state

// ## Orders

fn rules_on_orders_in_follow_ups(before: State, after: State, edit tx: Tx) {
  an_order_closes_it =
    tx.keeps_rule("an order closes the open follow-up", orders_close_follow_ups(before, after))
  proved require an_order_closes_it

  past_orders_stay = tx.keeps_rule(
    "no order is removed during a follow-up",
    keeps_orders_while_followed_up(before, after),
  )
  proved require past_orders_stay

  ordered_needs_an_order = tx.keeps_rule(
    "only an order closes a follow-up as ordered",
    closes_as_ordered_only_by_order(before, after),
  )
  proved require ordered_needs_an_order

  reopening_needs_silence = tx.keeps_rule(
    "a follow-up isn't reopened after an order",
    reopens_only_without_order(before, after),
  )
  proved require reopening_needs_silence
}

fn orders_close_follow_ups(before: State, after: State) -> Bool {
  after.orders.all_changes(before.orders, ((buyer_id, _), _, order) => {
    if order is none { return true }
    if after.open_follow_ups.has(buyer_id) { return false }
    was_open = before.open_follow_ups.get(buyer_id) else return true
    after.closed_follow_ups.get((buyer_id, was_open.id))?.ending == :ordered
  })
}

fn keeps_orders_while_followed_up(before: State, after: State) -> Bool {
  after.orders.all_changes(before.orders, ((buyer_id, _), _, order) => {
    order is not none or not before.open_follow_ups.has(buyer_id) or not after.buyers.has(buyer_id)
  })
}

// An open follow-up's buyer hasn't ordered since, so this change has to save the order that the
// ended one names.
fn closes_as_ordered_only_by_order(before: State, after: State) -> Bool {
  after.closed_follow_ups.all_changes(before.closed_follow_ups, ((buyer_id, _), was, closed) => {
    closed?.ending != :ordered
      or was?.ending == :ordered
      or (before.open_follow_ups.get(buyer_id) is some(was_open)
        and closed?.order is some(day)
        and day > was_open.last_order
        and after.orders.has((buyer_id, day)))
  })
}

// This goes by the ended follow-up, since the reopened one could name the very order that closed it
// as its last.
fn reopens_only_without_order(before: State, after: State) -> Bool {
  after.open_follow_ups.all_changes(before.open_follow_ups, (buyer_id, was, now) => {
    open = now else return true
    closed = before.closed_follow_ups.get((buyer_id, open.id)) else return true
    was?.id == open.id or not is_back(after, buyer_id, closed)
  })
}

// ## Assigning

fn rules_on_assigning(before: State, after: State, edit tx: Tx, today: Date) {
  only_owner_assigns = tx.keeps_rule(
    "only the owner assigns a buyer or calls that off",
    roles.is_owner(tx.role) or assigns_nobody(before, after),
  )
  proved require only_owner_assigns

  only_flagged_are_assigned = tx.keeps_rule(
    "only a flagged buyer is assigned",
    assigns_only_flagged_buyers(before, after, today),
  )
  proved require only_flagged_are_assigned

  handover_changes_only_seller =
    tx.keeps_rule("handing over changes only the seller", hands_over_only_the_seller(before, after))
  proved require handover_changes_only_seller
}

// A follow-up may still be closed, or go back to its seller if the order that closed it is removed.
fn assigns_nobody(before: State, after: State) -> Bool {
  after.open_follow_ups.all_changes(
    before.open_follow_ups,
    (buyer_id, was, now) => match (was, now) {
      (some(ended), none) => after.closed_follow_ups.has((buyer_id, ended.id))
      (none, some(reopened)) => {
        closed = before.closed_follow_ups.get((buyer_id, reopened.id)) else return false
        closed.ending is :ordered and closed.follow_up.seller_id == reopened.seller_id
      }
      else => false
    },
  )
}

// One that's reopened isn't a new follow-up, so its buyer needn't be flagged any more.
fn assigns_only_flagged_buyers(before: State, after: State, today: Date) -> Bool {
  after.open_follow_ups.all_changes(before.open_follow_ups, (buyer_id, was, now) => {
    (none, some(open)) = (was, now) else return true
    before.closed_follow_ups.has((buyer_id, open.id)) or is_flagged(before, buyer_id, today)
  })
}

fn hands_over_only_the_seller(before: State, after: State) -> Bool {
  after.open_follow_ups.all_changes(before.open_follow_ups, (_, was, now) => match (was, now) {
    (some(given), some(taken)) => taken == FollowUp { ..given, seller_id: taken.seller_id }
    else => true
  })
}

// ## Losses

fn rules_on_losses(before: State, after: State, edit tx: Tx) {
  only_open_are_lost = tx.keeps_rule(
    "only an open follow-up can be marked lost",
    loses_only_open_follow_ups(before, after),
  )
  proved require only_open_are_lost

  sellers_lose_only_own = tx.keeps_rule(
    "only its seller or the owner marks a follow-up lost",
    roles.is_owner(tx.role) or loses_only_own_follow_ups(before, after, tx),
  )
  proved require sellers_lose_only_own

  are_as_written =
    after.explanations.all_changes(before.explanations, (_, was, now) => was is none or now is none)
  reasons_stay = tx.keeps_rule("the reason for a loss is never rewritten", are_as_written)
  proved require reasons_stay
}

fn loses_only_open_follow_ups(before: State, after: State) -> Bool {
  after.closed_follow_ups.all_changes(before.closed_follow_ups, ((buyer_id, id), _, closed) => {
    closed?.ending != :lost
      or (before.open_follow_ups.get(buyer_id)?.id == id
        and not after.open_follow_ups.has(buyer_id))
  })
}

fn loses_only_own_follow_ups(before: State, after: State, tx: Tx) -> Bool {
  after.closed_follow_ups.all_changes(before.closed_follow_ups, ((buyer_id, _), _, closed) => {
    closed?.ending != :lost or before.open_follow_ups.get(buyer_id)?.seller_id == tx.user_id
  })
}

// ## Follow-ups that have ended

fn rules_on_ended_follow_ups(before: State, after: State, edit tx: Tx, today: Date) {
  they_end_as_they_were = tx.keeps_rule(
    "a follow-up ends today, with the seller who has it",
    ends_follow_ups_as_they_were(before, after, today),
  )
  proved require they_end_as_they_were

  ended_ones_stay = tx.keeps_rule(
    "an ended follow-up is never changed or dropped",
    keeps_ended_follow_ups(before, after),
  )
  proved require ended_ones_stay
}

fn ends_follow_ups_as_they_were(before: State, after: State, today: Date) -> Bool {
  after.closed_follow_ups.all_changes(before.closed_follow_ups, ((buyer_id, id), was, now) => {
    (none, some(closed)) = (was, now) else return true
    before.open_follow_ups.get(buyer_id) == closed.follow_up
      and closed.follow_up.id == id
      and closed.closed_on == today
  })
}

// One leaves the results only with its buyer, or by going back to the seller who had it. That has
// to be the latest, or a seller could get around a loss by reopening the follow-up before it.
fn keeps_ended_follow_ups(before: State, after: State) -> Bool {
  after.closed_follow_ups.all_changes(before.closed_follow_ups, ((buyer_id, id), was, now) => {
    closed = was else return true
    if now is not none { return false }
    reopened = after.open_follow_ups.get(buyer_id) else return not after.buyers.has(buyer_id)
    not before.open_follow_ups.has(buyer_id)
      and latest_closed_id(before, buyer_id) == id
      and reopened == FollowUp { ..closed.follow_up, id, last_order: reopened.last_order }
  })
}

// ## What the invariants in rules.stet ask

// This can be broken by opening a follow-up, or by removing an order.
fn follows_up_only_with_three_orders(before: State, after: State) -> Bool {
  after.open_follow_ups.all_changes(before.open_follow_ups, (buyer_id, was, now) => {
    was is not none or now is none or after.orders.count_under(buyer_id) >= 3
  })
    and after.orders.all_changes(before.orders, ((buyer_id, _), _, _) => {
      not after.open_follow_ups.has(buyer_id) or after.orders.count_under(buyer_id) >= 3
    })
}

// This can be broken by opening a follow-up, or by adding or removing an order.
fn follows_up_only_on_last_order(before: State, after: State) -> Bool {
  were_opened_on_it = after.open_follow_ups.all_changes(
    before.open_follow_ups,
    (buyer_id, was, now) => {
      open = now else return true
      was?.last_order == open.last_order or last_order(after, buyer_id) == open.last_order
    },
  )

  were_opened_on_it and after.orders.all_changes(before.orders, ((buyer_id, day), _, order) => {
    open = after.open_follow_ups.get(buyer_id) else return true
    if order is none { day != open.last_order } else { day <= open.last_order }
  })
}

fn keeps_open_and_ended_apart(before: State, after: State) -> Bool {
  after.open_follow_ups.all_changes(before.open_follow_ups, (buyer_id, was, now) => {
    open = now else return true
    was?.id == open.id or not after.closed_follow_ups.has((buyer_id, open.id))
  })
    and after.closed_follow_ups.all_changes(
      before.closed_follow_ups,
      ((buyer_id, id), _, closed) => {
        closed is none or after.open_follow_ups.get(buyer_id)?.id != id
      },
    )
}

// This can be broken by a change to either table.
fn explains_each_loss(before: State, after: State) -> Bool {
  after.closed_follow_ups.all_changes(before.closed_follow_ups, (key, was, now) => {
    (was?.ending != :lost and now?.ending != :lost) or after.is_explained_if_lost(key)
  })
    and after.explanations.all_changes(
      before.explanations,
      (key, _, _) => after.is_explained_if_lost(key),
    )
}

fn State.is_explained_if_lost(self, key: (Text, Text)) -> Bool {
  @explanations.has(key) == (@closed_follow_ups.get(key)?.ending == :lost)
}
