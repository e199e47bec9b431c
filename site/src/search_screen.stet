// Searching the notes in every buyer's history.
import locale
import ../../src/search { Answer, Hit }
import ./history_list { EventTitle }
import ./layout { Shell }

// The words are kept in the address, so Back from a buyer finds the same search. Each search reads
// every note, so it waits to be sent, and doesn't follow the typing.
view SearchScreen(edit words: Text = "") at "/buyers/notes" in Shell {
  live answer = await Server.search.notes(@words)

  fn look_for(typed: Text) { @words = typed }

  <title>"Search notes"</title>
  <header>
    <hgroup>
      <h1>"Search notes"</h1>
      <p>"Find what was noted on any buyer's orders, calls and losses."</p>
    </hgroup>
  </header>
  <form class="note-search" role="search" on.submit={look_for(form)}>
    <input
      type="search"
      name="typed"
      value={@words}
      aria-label="Words to find"
      autocapitalize="none"
      autofocus={@words.is_empty()}
    />
    <button class="primary">"Search"</button>
  </form>
  <p role="status" class="match-count" class.muted={@words.is_empty()}>{summary(@answer)}</p>
  if @answer is :found(_, hits) and not hits.is_empty() {
    <ol class="hits">
      for hit in hits { <HitRow hit={hit}/> }
    </ol>
  }
}

fn summary(answer: Answer) -> Text {
  match answer {
    :not_searched(:too_short) => "Type at least two characters, not counting spaces."
    :not_searched(:too_long) => "That's too long. Keep it to 100 characters."
    :found(0, _) => "No entries match."
    :found(1, _) => "1 entry matches."
    :found(count, hits) if count > hits.size =>
      "{count.with_commas()} entries match. These are the first {hits.size}."
    :found(count, _) => "{count} entries match."
  }
}

view HitRow(hit: Hit) {
  <li>
    <a href="/buyers/{hit.place.buyer_id}">{hit.buyer}</a>
    <time>{locale.date(hit.place.day)}</time>
    <div>
      <EventTitle event={hit.event}/>
      " "
      <small class="muted">{hit.who}</small>
    </div>
    <p class="note">{hit.note}</p>
  </li>
}
