// Adding a buyer, correcting their details, and deleting them.
import calls { Seen }
import editing { Draft }
import router
import widgets/dialog
import ../../share/buyer_details { Details, Kind }
import ../../src/buyers
import ./form_parts { FormButtons, FormDialog }
import ./layout { Field }
import ../../src/deleting

pub view NewBuyerDialog(on.close) {
  var draft = Draft<Details>.blank()

  <FormDialog title="Add a buyer" on.close={on.close()}>
    <form
      edits={edit @draft}
      key={1}
      on.submit={
        id = await Server.buyers.add(form)
        router.push("/buyers/{id}")
      }
    >
      <DetailsFields details={edit @draft}/>
      <FormButtons submit="Add to the book" on.cancel={on.close()}/>
    </form>
  </FormDialog>
}

pub view EditBuyerDialog(id: Text, details: Details, on.close) {
  var draft = Draft.of(details)

  <FormDialog title="Edit details" on.close={on.close()}>
    <form
      edits={edit @draft}
      key={id}
      on.submit={
        await Server.buyers.update(id, form)
        on.close()
      }
    >
      <DetailsFields details={edit @draft}/>
      <FormButtons submit="Save" on.cancel={on.close()}/>
    </form>
  </FormDialog>
}

view DetailsFields(edit details: Draft<Details>) {
  <Field label="Name" value={edit @details.name} required autofocus autocomplete="off"/>
  <div class="field-pair">
    <label>
      "Kind"
      <select value={edit @details.kind}>
        for kind in Kind.all { <option value={kind.name}>{kind.label}</option> }
      </select>
    </label>
    <Field label="Town" value={edit @details.town}/>
    <Field label="Contact" value={edit @details.contact} autocomplete="off"/>
    <Field label="Phone" type="tel" value={edit @details.phone} autocomplete="off"/>
  </div>
  <label>
    "Good to know"
    <textarea value={edit @details.note} placeholder="What they buy, and when to call"></textarea>
  </label>
}

pub view DeleteBuyerButton(id: Text) {
  fn delete() {
    at_stake = await Server.deleting.at_stake(id)
    orders = at_stake.order_count.with_noun("order", "orders")
    is_sure = await dialog.confirm(
      "Delete {at_stake.name}?",
      detail: "Their {orders} will go too, with their calls and follow-ups. This can't be undone.",
      accept: "Delete for good",
      is_destructive: true,
    )

    if not is_sure { return }

    // allow(unchecked-edit): This is the very value that the question showed.
    await Server.deleting.delete_buyer(Seen.of(at_stake))
    router.replace("/buyers")
  }

  <div><button class="link danger small" on.click={await delete()}>"Delete buyer"</button></div>
}
