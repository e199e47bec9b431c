// Small things about a buyer that several screens show.
import icons { Icon }
import time { Date }
import ../../share/buyer_details { Details }
import ../../share/terms { Status }
import ./wording
import ../../src/profiles { Profile }
import ../../src/buyers { Named }

pub fn named(profile: Profile) -> Named { Named { id: profile.id, name: profile.details.name } }

pub fn kind_and_town(details: Details) -> Text {
  if details.town.is_blank() { details.kind.label } else { "{details.kind.label} · {details.town}" }
}

pub view PhoneLink(phone: Str) {
  if not phone.is_blank() {
    <a class="phone" href="tel:{phone.replace(" ", "")}"><Icon name={icons.phone}/>{phone}</a>
  }
}

pub view StatusBadges(status: Status, closed_until: Date?) {
  <span class="badges">
    <span class="badge {status.tone}">{status.label}</span>
    <ClosedBadge until={closed_until}/>
  </span>
}

pub view ClosedBadge(until: Date?) {
  if until is some(day) {
    " "
    <span class="badge">"Closed until {wording.short_date(day)}"</span>
  }
}
