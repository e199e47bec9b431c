// Small things about a buyer that several screens show.
import icons { Icon }
import ../../share/buyer_details { Details }

pub fn kind_and_town(details: Details) -> Text {
  if details.town.is_blank() {
    details.kind.label
  } else {
    "{details.kind.label} in {details.town}"
  }
}

pub view PhoneLink(phone: Str) {
  if not phone.is_blank() {
    <a class="phone" href="tel:{phone.replace(" ", "")}"><Icon name={icons.phone}/>{phone}</a>
  }
}
