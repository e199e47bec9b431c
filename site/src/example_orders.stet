// Made-up orders, for an owner who wants to see the app work before putting their own in.
import time { Date }

table Example | buyer: Str               | kind: Str    | town: Str   | gap: Int | silence: Int {
  lipami      | "Restauracja Pod Lipami" | "restaurant" | "Kraków"    | 3        | 13
  kurka       | "Bistro Żółta Kurka"     | "restaurant" | "Tarnów"    | 7        | 20
  zosia       | "Delikatesy u Zosi"      | "shop"       | "Bochnia"   | 14       | 24
  rynek       | "Warzywniak na Rynku"    | "shop"       | "Wieliczka" | 7        | 9
  hela        | "Pierogarnia Babci Heli" | "restaurant" | "Kraków"    | 4        | 2
  koszyk      | "Zielony Koszyk"         | "shop"       | "Nowy Sącz" | 30       | 24
}

pub fn example_orders(today: Date) -> Text {
  var text = ""
  for example in Example.all {
    var days_ago = example.silence
    for wobble in [0, 1, 0, -1, 0, 2, -1, 0] {
      day = today.plus_days(-days_ago) else panic("that's less than a year ago")
      text.add("{example.buyer}; {day}; {example.kind}; {example.town}\n")
      days_ago += example.gap + wobble
    }
  }

  text
}
