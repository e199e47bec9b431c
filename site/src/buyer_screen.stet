// All that the book has on one buyer.
import ../../share/buyer_details { Details }
import ../../src/buyers
import ./buyer_forms { EditBuyerDialog }
import ./buyer_parts { kind_and_town, PhoneLink }
import ./layout { Shell }

view BuyerScreen(id: Text) at "/buyers/{id}" in Shell {
  live details = await Server.buyers.details(id)

  <title>{@details.name}</title>
  <header>
    <hgroup>
      <h1>{@details.name}</h1>
      <p>{kind_and_town(@details)}</p>
    </hgroup>
  </header>
  <Contact id={id} details={@details}/>
}

view Contact(id: Text, details: Details) {
  var is_editing = false

  <section>
    <header>
      <h2>"Contact"</h2>
      <button class="ghost small" on.click={@is_editing = true}>"Edit details"</button>
    </header>
    <div class="stack contact">
      if not details.contact.is_blank() { <strong>{details.contact}</strong> }
      <PhoneLink phone={details.phone}/>
      if details.phone.is_blank() { <p class="muted">"No phone number yet."</p> }
      if not details.note.is_blank() { <p class="note muted">{details.note}</p> }
    </div>
    if @is_editing {
      <EditBuyerDialog id={id} details={details} on.close={@is_editing = false}/>
    }
  </section>
}
