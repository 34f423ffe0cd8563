// The warning that both the marketer and the customer get when a cut includes caution words.
import icons { Icon }

pub view CautionWarning(cautions: List<Text>) {
  if cautions.is_empty() { return }
  <div class="alert warning caution-warning" role="alert">
    <Icon name={icons.triangle_alert}/>
    <p>{warning_text(cautions)}</p>
  </div>
}

pub fn warning_text(cautions: [Text]) -> Text {
  var quoted = cautions.map(word => Text("“{word}”"))
  last = quoted.pop() else return ""
  listed = if quoted.is_empty() { last } else { "{quoted.join(", ")} and {last}" }
  "This excerpt cuts {listed}, which may change the meaning."
}
