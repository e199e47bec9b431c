// A buyer's history, newest first.
import icons { Icon }
import locale
import widgets/dialog
import ../../src/history { Entry, History }
import ../../src/orders
import ../../src/check_ins

pub view HistoryList(buyer_id: Text, history: History, on.more) {
  <section>
    <h2>"History"</h2>
    if history.entries.is_empty() {
      <p class="empty">"Nothing yet. Three orders are enough to learn their rhythm."</p>
    }
    <ol class="history" tabindex="-1">
      for entry in history.entries { <EntryRow buyer_id={buyer_id} entry={entry}/> }
    </ol>
    if history.has_more { <button on.click={on.more()}>"Show earlier"</button> }
  </section>
}

view EntryRow(buyer_id: Text, entry: Entry) {
  live name =
    "the {if entry.event is :order { "order" } else { "call" }} of {locale.date(entry.day)}"

  fn remove() {
    if not await dialog.confirm("Remove {@name}?", accept: "Remove", is_destructive: true) {
      return
    }

    if entry.event is :order {
      await Server.orders.remove(buyer_id, entry.day)
    } else {
      await Server.check_ins.remove(buyer_id, entry.day, entry.id)
    }
  }

  <li>
    <time>{locale.date(entry.day)}</time>
    <div>
      <EventTitle event={entry.event}/>
      " "
      <small class="muted">{entry.who}</small>
      if not entry.note.is_blank() { <p class="note">{entry.note}</p> }
    </div>
    if entry.may_remove {
      <button class="ghost icon small" aria-label="Remove {@name}" on.click={await remove()}>
        <Icon name={icons.x}/>
      </button>
    }
  </li>
}

pub view EventTitle(event: history.Event) {
  <span class="event">
    match event {
      :order => {
        <Icon name={icons.shopping_basket} class="success"/>
        "Ordered"
      }
      :call(outcome) => {
        <Icon
          name={if outcome.got_through { icons.phone } else { icons.phone_missed }}
          class="primary"
        />
        {outcome.label}
      }
      :assigned(seller) => {
        <Icon name={icons.user_plus} class="muted"/>
        "Assigned to {seller}"
      }
      :lost(reason) => {
        <Icon name={icons.door_open} class="danger"/>
        "Lost"
        if reason is some(known) { ": {known.label}" }
      }
    }
  </span>
}
