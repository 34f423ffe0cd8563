// How a review's stage and history are worded for its author and for the firm.
import locale
import ../../src/review { Event, Stage, Step }

pub type Reader = customer | firm

pub table stage_label(stage: Stage, reader: Reader) -> Str {
  :uncut     | :customer => "Private"
  :uncut     | :firm     => "To cut"
  :waiting   | :customer => "Needs your answer"
  :waiting   | :firm     => "With the customer"
  :public    | _         => "Public"
  :refused   | _         => "Refused"
  :withdrawn | _         => "Withdrawn"
}

table stage_tone(stage: Stage) -> Literal {
  :uncut                 => "primary"
  :waiting               => "warning"
  :public                => "success"
  :refused or :withdrawn => "danger"
}

pub view StageBadge(stage: Stage, reader: Reader) {
  <span class="badge {stage_tone(stage)}">{stage_label(stage, reader)}</span>
}

pub view History(events: List<Event>, reader: Reader) {
  live author = if reader is :customer { "You" } else { "The customer" }

  <section>
    <h2>"History"</h2>
    <ol class="list history">
      for i, event in events.reversed() key i {
        <li>
          <p>{describe(event.step, @author)}</p>
          <span class="muted">{locale.date_time(event.at)}</span>
        </li>
      }
    </ol>
  </section>
}

fn describe(step: Step, author: Str) -> Text {
  match step {
    :written => "{author} wrote the review"
    :edited => "{author} edited the review"
    :sent(staff_name) => "{staff_name} sent an excerpt"
    :retracted(staff_name) => "{staff_name} retracted the excerpt"
    :approved => "{author} approved the excerpt"
    :refused(note) if note.is_blank() => "{author} refused the excerpt"
    :refused(note) => "{author} refused the excerpt: “{note}”"
    :withdrawn => "{author} withdrew the approval"
    :stopped_asking => "{author} turned on “Don't ask again”"
    :allowed_asking => "{author} turned off “Don't ask again”"
  }
}
