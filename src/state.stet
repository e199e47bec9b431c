// What the server saves. Rows are held in memory, and each change is synced to a log on disk before
// the reply is sent.
part rules
part follow_up_rules

import time { Date }
import server/members
import server/private_rows { Private }
import server/saved_state { Tx }
import server/store
import ../share/buyer_details { Details, Note, ShortText }
import ../share/naming { UserName, is_same_spelling, name_key, shows_something }
import ./calendar
import ./order_days { last_order }
import ./roles
import ./roles { Role }
import ./standing { is_back, is_flagged, latest_closed_id }
import ../share/terms { CallResult, LossReason }
import ../share/week { DaysOff }

pub data Buyer { details: Details }

// A name isn't a unique key, since an earlier release may have saved twins. A rule stops new ones.
pub data BuyerIndexes { name: store.Index<Text> }

pub BuyerIndexes is store.Indexes<Text, Buyer> {
  fn add_keys(edit self, _id: Text, buyer: Buyer) { @name.add(name_key(buyer.details.name)) }
}

pub data Order { note: Note, entered_by: Text }

// A closure includes its first and last days.
pub data Closure { first: Date, last: Date, reason: ShortText } where first <= last

pub data Week { days_off: DaysOff }

pub data CheckIn { outcome: CallResult, note: Note, entered_by: Text }

// `last_order` is the one after which the buyer went quiet.
pub data FollowUp { id: Text, seller_id: Text, opened_on: Date, last_order: Date }

pub type Ending = ordered | lost

// `order` is the day of the one that closed it. A loss has none, and nor has a follow-up that ended
// under an earlier release.
pub data ClosedFollowUp {
  follow_up: FollowUp,
  ending: Ending,
  closed_on: Date,
  closed_by: Text,
  order: Date? = none,
}

// Why a buyer was lost.
pub data Explanation { reason: LossReason, note: Note }

pub type State {
  // By user id. These are shown to colleagues, and email addresses aren't.
  pub names: store.Table<Text, UserName> = store.Table(),
  pub buyers: store.Table<Text, Buyer, store.InMemory, BuyerIndexes> = store.Table(),  // by id
  // By buyer and day, so each buyer's are together and in order.
  pub orders: store.Table<(Text, Date), Order> = store.Table(),
  pub closures: store.Table<(Text, Text), Closure> = store.Table(),         // by buyer and id
  pub check_ins: store.Table<(Text, Date, Text), CheckIn> = store.Table(),  // by buyer, day and id
  // By buyer, so nobody can have two.
  pub open_follow_ups: store.Table<Text, FollowUp> = store.Table(),
  // By buyer and the follow-up's id, which sorts after those of earlier ones.
  pub closed_follow_ups: store.Table<(Text, Text), ClosedFollowUp> = store.Table(),
  // By the same key. Each belongs to whoever wrote it, and is read through access.stet.
  pub explanations: store.Table<(Text, Text), Private<Explanation>> = store.Table(),
  // By buyer. One who has no row has no days off.
  pub weeks: store.Table<Text, Week> = store.Table(),
  pub farm_week: Week = Week { days_off: DaysOff {} },
  pub farm_closures: store.Table<Text, Closure> = store.Table(),  // by id
}

pub State is store.Tables

pub fn State.days_off_of(self, buyer_id: Str) -> DaysOff {
  @weeks.get(buyer_id)?.days_off else DaysOff {}
}

// Gives them with their ids, and the one who was added first comes first.
pub fn State.buyers_named(self, name: Str) -> List<(Text, Buyer)> {
  claim every (id, buyer) in result {
    @buyers.row(id) == buyer and name_key(buyer.details.name) == name_key(name)
  }

  claim every id: Text {
    if @buyers.row(id) is some(buyer) and name_key(buyer.details.name) == name_key(name) {
      result.has((id, buyer))
    }
  }

  @buyers.all_with_key(it => it.name, name_key(name)).to_list()
}

pub const database = saved_state.Database<State>.new()

// People sign in with an email address that they've shown is theirs. Their session is in a cookie.
pub const store_options: saved_state.Options = saved_state.Options {
  members: members.Options {
    token_transport: :cookie,
    names: :confirmed_emails,
    top_role: Role.owner.rank(),  // so that an owner who leaves can be disabled by another
  },
}
