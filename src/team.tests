import calls { Edit }
import tasks
import test_tabs { css, wait }
import server/scenarios { TestClient, checkpoint, consistently, start }
import ./account { signed_in }
import ./farm { at_the_farm }
import ./people

const taken = "That name is taken."

fn name_of(person: TestClient) -> Text { person.send(Server.account.me()).name }

fn rename(person: TestClient, name: Str) {
  _ = person.send(Server.account.rename(Edit.of(name_of(person), name)))
}

test "a seller can't take a colleague's name, but can respell their own" with scenarios, test_tabs {
  at_the_farm(farm => {
    tab = farm.marek.open_tab("/account")
    tab.type("What your colleagues see", each("Ania", " ANIA "))
    tab.click("Change name")
    expect name_of(farm.marek) == "Marek" and tab.is_visible(taken)
    tab.type("What your colleagues see", "MAREK")
    tab.click("Change name")
    expect name_of(farm.marek) == "MAREK" and not tab.is_visible(taken)
  })
}

test "nobody is invited under a colleague's name" with scenarios, test_tabs {
  at_the_farm(farm => {
    (tab, since) = (farm.owner.open_tab("/team"), checkpoint())
    tab.type("Their name", "ania")
    tab.type("Their email", "new@example.com")
    tab.click("Invite")
    wait(1m)
    expect tab.count(css(".list li")) == 3 and tab.is_visible(taken)
    expect since.outgoing_calls("MAIL").is_empty()
  })
}

test "someone who is invited or disabled keeps their name, until an invitation is withdrawn"
    with scenarios {
  at_the_farm(farm => {
    for _ in 0..2 {
      farm.owner.send(Server.people.invite("Ania K.", "ania.k@example.com", :seller))
    }

    expect rename(farm.marek, "Ania K.") fails e and e.message == taken
    invitee = farm.owner.send(Server.people.list()).first_where(it => it.is_invited)
    farm.owner.send(Server.people.withdraw(invitee?.id else panic("she's listed")))
    rename(farm.marek, "Ania K.")

    farm.owner.send(Server.people.set_disabled(farm.ania_id, true))
    expect rename(farm.marek, "Ania") fails e and e.message == taken
    expect name_of(farm.marek) == "Ania K."
  })
}

test "an owner who is added at start-up gets in, under a name that's free" with scenarios {
  at_the_farm(farm => {
    rename(farm.marek, "owner  2")
    for (who, name) in [("second", "Owner 3"), ("third", "Owner 4")] {
      start(["ADMIN_EMAIL={who}@example.com"])
      me = signed_in(who).send(Server.account.me())
      expect me.name == name and me.is_owner
    }
  })
}

test "when several ask for one name at once, just one gets it" with scenarios {
  at_the_farm(farm => {
    simulate(only: [], () => {
      (anias, mareks, owners) = tasks.all(
        () => farm.ania.post_call(Server.account.rename(Edit.of("Ania", "Zosia"))),
        () => farm.marek.post_call(Server.account.rename(Edit.of("Marek", "ZOSIA"))),
        () => farm.owner.post_call(Server.people.invite("zosia", "zosia@example.com", :seller)),
      )

      replies = [anias, mareks, owners]
      expect replies.count(reply => reply.status() == 200) == 1
      expect replies.count(reply => reply.contains(taken)) == 2
    })

    everyone = farm.owner.send(Server.people.list())
    expect everyone.count(person => person.name.lower_ascii() == "zosia") == 1
  })
}

test "someone who shares a name can respell it, but can't take it back once they've left it" {
  var db = State {}
  for id in ["ania", "marek"] { db.names.put(id, "Ania Żak") }
  set_name(edit db, "marek", "ANIA ŻAK")
  set_name(edit db, "marek", "Marek")
  expect set_name(edit db, "marek", "ania  żak") fails e and e.message == taken
}

test "a space or an invisible character doesn't make a colleague's name free" with scenarios {
  at_the_farm(farm => {
    since = checkpoint()
    for name in ["Ania\u{200B}", "An\u{AD}ia", "\u{200E}Ania", "A nia"] {
      expect rename(farm.marek, name) fails e and e.message == taken
      expect farm.owner.send(Server.people.invite(name, "new@example.com", :seller)) fails e
        and e.message == taken
    }

    expect consistently(1m, () => since.outgoing_calls("MAIL").is_empty())
    rename(farm.marek, "\u{410}nia")  // That's a Cyrillic A.
  })
}

test "a person's name has to have something visible" with scenarios, test_tabs {
  at_the_farm(farm => {
    (blank, refusal) = (each("\u{200B}", "\u{2800}"), "Enter a name of up to 100 characters.")
    (account, office) = (farm.marek.open_tab("/account"), farm.owner.open_tab("/team"))
    account.type("What your colleagues see", blank)
    account.click("Change name")
    expect name_of(farm.marek) == "Marek" and account.is_visible(refusal)
    office.type("Their name", blank)
    office.type("Their email", "new@example.com")
    office.click("Invite")
    expect office.count(css(".list li")) == 3 and office.is_visible(refusal)
  })
}

test "someone whose name only looks like a colleague's can keep it, but not take their spelling" {
  var db = State {}
  db.names.put("ania", "Ania")
  db.names.put("marek", "A nia")
  set_name(edit db, "marek", "A NIA")
  expect set_name(edit db, "marek", "Ania") fails e and e.message == taken
}
