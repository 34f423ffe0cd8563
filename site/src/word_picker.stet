// A review's words as things to tick, with a new row for each sentence and each line.
import icons { Icon }
import extra/undo
import widgets/list_keys
import ../../share/warnings { flag_cautions }
import ../../share/words { line_ranges, lines_of, words_of }

pub view WordPicker(text: Str, caution_list: List<Text>, edit ticks: List<Bool>) {
  live words = words_of(text)
  live is_caution = flag_cautions(@words, caution_list)
  var history = undo.History<List<Bool>>.new()

  // Tab stops only at this word, and Shift extends a tick from the one that was last ticked.
  var focused: Size = 0
  var last_ticked = 0

  fn tick(from: Int, to: Int, is_kept: Bool) {
    @history.change(edit @ticks, all => {
      for at in from..to { all[at] = is_kept }
    })
  }

  fn toggle(at: Int, extends: Bool) {
    other_end = if extends { @last_ticked } else { at }
    tick(min(at, other_end), max(at, other_end) + 1, not @ticks[at])
    (@focused, @last_ticked) = (at, at)
  }

  fn move_focus(pressed: KeyEvent) {
    move = list_keys.move_for(pressed.key, :row) else return
    pressed.prevent_default()
    @focused = list_keys.item_after(move, @focused, @words.size, :stop, _ => true) else return
    Window.focus("word-{@focused}")
  }

  <div class="row tools">
    <button class="small" on.click={tick(0, @words.size, true)}>"Keep all"</button>
    <button class="small" on.click={tick(0, @words.size, false)}>"Clear"</button>
    <button
      class="small ghost"
      disabled={not @history.can_undo()}
      on.click={@history.undo(edit @ticks)}
    >
      <Icon name={icons.undo_2}/>"Undo"
    </button>
    <span class="muted end" role="status">
      "{@ticks.count(is_kept => is_kept)} of {@words.size.with_noun("word", "words")} kept"
    </span>
  </div>
  <div role="group" aria-label="Words to keep">
    for number, (from, to) in sentences(text) key number {
      <div class="sentence" dir="auto">
        <input
          type="checkbox"
          aria-label="Keep sentence {number + 1}"
          checked={not @ticks[from..to].has(false)}
          on.change={tick(from, to, checked)}
        />
        <div class="words" on.keydown={move_focus(event)}>
          for at in from..to {
            <button
              id="word-{at}"
              class="plain word"
              class.caution={@is_caution[at]}
              role="checkbox"
              aria-checked={@ticks[at]}
              tabindex={if at == @focused { 0 } else { -1 }}
              on.click={toggle(at, event.shift)}
            >
              {@words[at]}
            </button>
          }
        </div>
      </div>
    }
  </div>
}

// Returns where each sentence starts and ends. It only arranges the rows, so a guess will do.
fn sentences(text: Str) -> List<(Int, Int)> {
  words = words_of(text)
  var ranges = List<(Int, Int)>(), from = 0
  for (start, end) in line_ranges(lines_of(text)) {
    for at in start..end {
      if at + 1 == end or sentence_endings.any(ending => words[at].ends_with(ending)) {
        ranges.push((from, at + 1))
        from = at + 1
      }
    }
  }

  ranges
}

const sentence_endings: List<Text> = [".", "!", "?", ".)", ".”", ".\""]

expect sentences("Why? It cost 1.5k! Oh well") == [(0, 1), (1, 4), (4, 6)]
