// Where a marketer cuts an excerpt from one review, and sees what became of the last.
import calls
import icons { Icon }
import router
import widgets/dialog
import widgets/toasts
import ../../share/cutting { keeps_visible_word }
import ../../share/quote { Quote }
import ../../share/warnings { cautions_cut }
import ../../share/words { words_of }
import ../../src/cautions
import ../../src/excerpts
import ../../src/review { Answer }
import ../../src/shown { ShownReview }
import ./caution_warning { CautionWarning, warning_text }
import ./quotes { QuoteText, WrittenIn }
import ./shell { Shell }
import ./stages { History, StageBadge }
import ./word_picker { WordPicker }

data Cut { ticks: List<Bool>, warned_of: List<Text> }

view CuttingScreen(id: Text) at "/desk/{id}" in Shell {
  live opened = await Server.excerpts.open(id)
  live caution_list = await Server.cautions.list()
  live review = @opened.review

  // This is outside the Cutter, which starts over at an edit, so that it notices the edit.
  live decision = calls.deciding_on(@review)

  fn send(cut: Cut) {
    if not cut.warned_of.is_empty() and not await confirm_cautions(cut.warned_of) { return }
    if @review.stage is :public and not await confirm_recut() { return }
    await Server.excerpts.send(@decision.seen, cut.ticks, cut.warned_of)
    toasts.show("Sent to {@opened.customer} to approve.", kind: :success)
  }

  <title>"{@opened.customer}'s review"</title>
  <main class="flow">
    <header>
      <div class="row">
        <h1>"{@opened.customer}'s review"</h1>
        <StageBadge stage={@review.stage} reader={:firm}/>
      </div>
    </header>
    if @review.dont_ask_again {
      <p class="alert warning" role="alert">
        "{@opened.customer} has said “Don't ask again”, so no new excerpt of this review can be sent. Only they can lift that."
      </p>
    }
    <SentExcerpt review={@review}/>
    if @opened.may_cut {
      <Cutter
        key={@review.wording.text}
        review={@review}
        caution_list={@caution_list}
        on.send={await send(value)}
      />
    } else {
      <p class="alert">"You wrote this review, so a colleague has to cut it."</p>
    }
    <History events={@review.history} reader={:firm}/>
  </main>
}

fn confirm_cautions(words: [Text]) -> Bool {
  claim if result { dialog.confirm returned true }

  await dialog.confirm(
    "Is this cut fair?",
    "{warning_text(words)} The customer will get the same warning.",
    accept: "Send it anyway",
    decline: "Keep cutting",
  )
}

fn confirm_recut() -> Bool {
  await dialog.confirm(
    "Replace the public excerpt?",
    "It comes down now, and the new one only goes up if the customer approves it.",
    accept: "Replace it",
  )
}

view Cutter(review: ShownReview, caution_list: List<Text>, on.send: Cut) {
  live words = words_of(review.wording.text)
  var ticks = review.excerpt?.ticks else List.filled(@words.size, true)
  var opening_ticks = copy @ticks
  live warned_of = cautions_cut(@words, @ticks, caution_list)
  live has_words = keeps_visible_word(@words, @ticks)
  live is_sent = review.excerpt?.ticks == @ticks
  live preview = if @is_sent and review.quote is some(sent) {
    sent
  } else {
    Quote(review.wording.text, @ticks, review.wording.signature, review.written_at)
  }

  task guard_unsent_ticks {
    run while @ticks != @opening_ticks and not @is_sent

    await router.ask_before_leaving("Leave without sending this cut?")
  }

  <div class="workbench">
    <div class="card stack">
      <hgroup>
        <h2>"Tick the words to keep"</h2>
        <p>
          "Press a word to keep or cut it. Caution words are underlined."
          <span class="wide-only">" Hold Shift for a run of words."</span>
        </p>
      </hgroup>
      <WordPicker text={review.wording.text} caution_list={caution_list} ticks={edit @ticks}/>
    </div>
    <div class="card stack preview">
      <h2 class="eyebrow">"What visitors would read"</h2>
      if @has_words {
        <figure class="version">
          <QuoteText quote={@preview}/>
          <WrittenIn quote={@preview}/>
        </figure>
      } else {
        <p class="empty">"Tick at least one word."</p>
      }
      <CautionWarning cautions={@warned_of}/>
      <button
        class="primary"
        disabled={review.dont_ask_again or @is_sent or not @has_words}
        on.click={await on.send(Cut { ticks: @ticks, warned_of: @warned_of })}
      >
        <Icon name={icons.send}/>"Send for approval"
      </button>
      if review.dont_ask_again {
        <small class="muted">"The customer has said “Don't ask again”."</small>
      } else if @is_sent {
        <small class="muted">"The customer already has this excerpt."</small>
      }
    </div>
  </div>
}

view SentExcerpt(review: ShownReview) {
  live decision = calls.deciding_on(review)

  fn retract() {
    detail = "To publish it after that, you'd have to ask the customer again."
    if await dialog.confirm("Retract this excerpt?", detail, accept: "Retract it") {
      await Server.excerpts.retract(@decision.seen)
    }
  }

  excerpt = review.excerpt else return
  quote = review.quote else return

  <div class="card stack sent">
    <div class="row">
      <h2 class="eyebrow">{outcome(excerpt.answer)}</h2>
      <button class="small end" on.click={await retract()}>"Retract"</button>
    </div>
    <figure class="version"><QuoteText quote={quote}/></figure>
    if excerpt.answer is :refused(note) and not note.is_blank() {
      <p class="alert">"They said: “{note}”"</p>
    }
  </div>
}

table outcome(answer: Answer) -> Str {
  :waiting     => "Waiting for the customer's answer"
  :approved(_) => "On the public page now"
  :refused(_)  => "The customer refused this"
  :withdrawn   => "The customer withdrew their approval of this"
}
