// Where a manager reads their store's version of a memo, and acknowledges it.
import icons { Icon }
import locale
import ../../src/inbox { Reading, ShownLetter }
import ./layout { BackLink, Shell }
import ./letter_view { Changes, LetterText }

view ReadScreen(id: Text) at "/read/{id}" in Shell {
  live reading = await Server.inbox.open(id)

  // Words never change under someone who is reading them. If newer ones arrive, they ask for those.
  var opened = @reading.letter
  live is_behind = @opened.wording != @reading.letter.wording
  live shown = if @is_behind { @opened } else { @reading.letter }

  <title>{@reading.title}</title>
  <div id="top" class="reading">
    <BackLink href="/">"Your memos"</BackLink>
    if @reading.deadline is some(at) { <DeadlineNote at={at} is_overdue={@reading.is_overdue}/> }
    if @reading.is_archived {
      <p class="alert">"This memo has been archived, and may be out of date."</p>
    } else if @reading.standing is :changed and not @is_behind {
      <WhatChanged reading={@reading}/>
    }
    <article class="paper">
      if @shown.wording.is_empty() {
        <div class="letter">
          <h2>{@reading.title}</h2>
          <p>"This memo no longer applies to your store."</p>
        </div>
      } else {
        <LetterText wording={@shown.wording}/>
      }
    </article>
    if @is_behind {
      <div class="alert warning newer" role="status">
        <p>"Head office has changed this memo since you opened it."</p>
        <button
          on.click={
            @opened = @reading.letter
            Window.scroll_to("top")
          }
        >
          "Show the new wording"
        </button>
      </div>
    }
    <SignOff reading={@reading} shown={@shown}/>
  </div>
}

view DeadlineNote(at: Moment, is_overdue: Bool) {
  <p class="deadline alert" class.danger={is_overdue} role="status">
    <Icon name={icons.clock}/>
    if is_overdue {
      "Overdue. This was due by {locale.date_time(at)}, and you can still acknowledge it."
    } else {
      "Please acknowledge this by {locale.date_time(at)}."
    }
  </p>
}

view WhatChanged(reading: Reading) {
  last = reading.last_acknowledged else return

  <details class="what-changed" open>
    <summary>"This has changed since you acknowledged it on {locale.moment_date(last.at)}"</summary>
    <Changes before={last.wording} after={reading.letter.wording} whole_text={false}/>
  </details>
}

view SignOff(reading: Reading, shown: ShownLetter) {
  claim before Server.inbox.acknowledge(letter_id) { letter_id == shown.id }

  <div class="sign-off">
    if reading.last_acknowledged is some(last) and last.wording == shown.wording {
      <p role="status">
        <Icon class="success" name={icons.circle_check}/>
        "You acknowledged these words on {locale.date_time(last.at)}."
      </p>
    } else if reading.standing.is_asked(reading.is_archived) {
      <p class="muted">"Head office will keep a record of the words above, with your name."</p>
      <button class="primary" on.click={await Server.inbox.acknowledge(shown.id)}>
        <Icon name={icons.check}/>
        "Acknowledge"
      </button>
    }
  </div>
}
