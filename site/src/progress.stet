// A quote at a glance, as a bar with one segment for each line.
import /share/pricing { Answer, QuotedLine, Tally }

pub view Progress(lines: [QuotedLine], tally: Tally) {
  <div class="progress" aria-hidden="true">
    for line in lines { <span class={answer_class(line.answer)}></span> }
  </div>
  <p class="progress-words">{describe(tally)}</p>
}

pub view UnconfirmedBadge(is_open: Bool) {
  <span class="badge warning">
    if is_open { "Waiting to be confirmed" } else { "Not confirmed" }
  </span>
}

pub fn answer_class(answer: Answer) -> Literal {
  match answer {
    :missing => "missing"
    :outdated(_) => "outdated"
    :current(_) => "current"
  }
}

fn describe(tally: Tally) -> Text {
  if tally.is_complete() { return "Every line is priced" }

  counts = [(tally.current, "priced"), (tally.outdated, "outdated"), (tally.missing, "not priced")]
  counts.filter(it => it.0 > 0).map(((count, label)) => "{count} {label}").join(" · ")
}
